import server/scenarios { Reply, TestClient, anonymous, wait }
import server/test_db
import ./helpers {
  add_names, approved_procedure, field_of_each, new_lead, new_member, new_planner, new_point,
  post_rule, put_name, put_rule, skip, strictest, submit_new, tags, with_server,
}
import ./timing

with scenarios

const h2s: Str = "/media/1"
const steam: Str = "/media/2"
const oil: Str = "/media/3"
const unit_3: Str = "/areas/1"
const unit_4: Str = "/areas/2"

// Adds V-1 to V-3 as points 1 to 3, and the rules Sour and Hot. Returns a lead.
fn set_up_refinery() -> TestClient {
  lead = new_lead()
  add_names(lead, "/media", ["h2s", "steam", "oil"])
  add_names(lead, "/areas", ["unit 3", "unit 4", "steam"])
  _ = new_point(lead, `{"tag":"V-1","energy":"chemical","medium":"h2s","area":"unit 3"}`)
  _ = new_point(lead, `{"tag":"V-2","energy":"thermal","medium":"steam","area":"unit 3"}`)
  _ = new_point(lead, `{"tag":"V-3","energy":"hydraulic","medium":"oil","area":"steam"}`)
  expect post_rule(lead, "medium = 'H2S'", strictest, "Sour").status() == 201
  hot: Str = `medium in ("steam","h2s") or area = "steam"`
  expect post_rule(lead, hot, "double_block_and_bleed", "Hot").status() == 201
  lead
}

fn add_rule(lead: TestClient, name: Str, condition: Str) {
  expect post_rule(lead, condition, "double_block", name).status() == 201
}

fn versions(lead: TestClient, path: Str) -> Text {
  field_of_each(lead.get(path), "items", "version")
}

fn covered_by(lead: TestClient, rule_id: Int) -> Text {
  tags(lead.get("/rules/{rule_id}/preview"), "covered")
}

// Every row that a rename could change.
fn saved_rows() -> List<List<Text?>> {
  test_db.rows("select * from medium order by id")
    + test_db.rows("select * from area order by id")
    + test_db.rows("select * from point order by id")
    + test_db.rows("select * from rule_version order by rule_id, version")
}

fn expect_affected(lead: TestClient, entry: Str, name: Str, rule_id: Int, rule_name: Str) {
  before = saved_rows()
  refused = put_name(lead, entry, name)
  expect refused.status() == 409 and refused.text_at("code") == "rule_affected"
  expect refused.text_at("error").starts_with("{rule_name}: rule {rule_id} ")
  expect saved_rows() == before
}

test "a rename reaches the list, the points that have the name and the rules that compare with it" {
  with_server(() => {
    (_, lou, planner) = (set_up_refinery(), new_member("lou", "safety_lead"), new_planner())
    renamed = put_name(lou, h2s, " Hydrogen  Sulfide")
    expect renamed.status() == 200
    expect renamed.body == `{"id":1,"name":"hydrogen sulfide","point_count":1}`
    expect lou.get("/media").json_at("items.0") == renamed.body
    expect lou.get("/points/1").text_at("medium") == "hydrogen sulfide"
    expect versions(lou, "/points") == "2 1 1" and versions(lou, "/rules") == "2 2"

    (sour, hot) = (lou.get("/rules/1"), lou.get("/rules/2"))
    expect sour.text_at("condition") == `medium = "hydrogen sulfide"`
    expect hot.text_at("condition") == `medium in ("steam","hydrogen sulfide") or area = "steam"`
    for rule in [sour, hot] {
      expect lou.get("/accounts/{rule.text_at("saved_by")}").text_at("name") == "lou"
    }

    expect covered_by(lou, 1) == "V-1" and covered_by(lou, 2) == "V-1 V-2 V-3"
    returned = submit_new(planner, [(1, "double_block_and_bleed")])
    expect returned.text_at("outcome") == "returned" and returned.int_at("shortfalls.size") == 1
    expect returned.json_at("shortfalls.0.rules") == `[{"id":1,"version":2,"name":"Sour"}]`
    expect lou.post("/points", `{"tag":"V-4","medium":"h2s"}`).status() == 400
  })
}

test "a rename escapes a quote, and leaves the other list's name alone" {
  with_server(() => {
    lead = set_up_refinery()
    expect put_name(lead, steam, `6" steam`).status() == 200
    expect lead.get("/rules/2").text_at("condition")
      == `medium in ("6\" steam","h2s") or area = "steam"`
    expect covered_by(lead, 2) == "V-1 V-2 V-3"
    expect versions(lead, "/rules") == "1 2" and versions(lead, "/points") == "1 2 1"
    expect lead.get("/areas").text_at("items.2.name") == "steam"
  })
}

test "a rename to a taken, a bad or its own name changes nothing, and nor does anyone else's" {
  with_server(() => {
    lead = set_up_refinery()
    (list, own, other) = each(("/media", "H2S", "unit 4"), ("/areas", " Unit  3", "oil"))
    (entry, before) = ("{list}/1", saved_rows())
    taken = put_name(lead, entry, "Steam")
    expect taken.status() == 409 and taken.text_at("code") == "name_taken"
    for name in [" ", "\u{200b}", "a\u{0}", "a".repeat(101)] {
      expect put_name(lead, entry, name).status() == 400
    }

    for role in ["planner", "crew", "admin"] {
      expect put_name(new_member("a_{role}", role), entry, "gas").status() == 403
    }

    expect put_name(anonymous(), entry, "gas").status() == 401
    expect put_name(lead, "{list}/4", "gas").status() == 404
    same = put_name(lead, entry, own)
    expect same.status() == 200 and same.body == lead.get(list).json_at("items.0")
    expect saved_rows() == before

    expect put_name(lead, entry, other).text_at("name") == other
  })
}

test "a rename is refused if a pattern would lose a point" {
  with_server(() => {
    lead = set_up_refinery()
    add_rule(lead, "Units", `area starts_with "unit"`)
    add_rule(lead, "Elsewhere", `area != "unit 3"`)
    expect_affected(lead, unit_3, "crude unit", 3, "Units")

    expect put_name(lead, unit_3, "unit 30").body == `{"id":1,"name":"unit 30","point_count":2}`
    expect versions(lead, "/rules") == "1 1 1 2" and covered_by(lead, 4) == "V-3"
    expect lead.get("/rules/4").text_at("condition") == `area != "unit 30"`
    expect put_name(lead, unit_4, "tank farm").status() == 200
  })
}

test "a rename is refused if a rule in force has the new name, and passes over a retired one" {
  with_server(() => {
    lead = set_up_refinery()
    add_rule(lead, "Spare", `area = "unit 4"`)
    helpers.remove_from_under_rules("/areas", "unit 4")
    expect_affected(lead, unit_3, "unit 4", 3, "Spare")

    expect put_rule(lead, 3, 1, `area = "unit 4"`, "double_block", is_retired: true).status() == 200
    for name in ["unit 4", "unit 5"] { expect put_name(lead, unit_3, name).status() == 200 }
    expect versions(lead, "/rules") == "1 1 2" and versions(lead, "/points") == "3 3 1"
  })
}

test "a rename is refused if a condition would pass 1,000 bytes" {
  with_server(() => {
    lead = set_up_refinery()
    add_rule(lead, "Long", "medium =" + `"oil"`.pad_start(992))

    // An accent is two bytes, and so is a quote once it's escaped.
    for name in ["oils", "oïl", `oi"`] { expect_affected(lead, oil, name, 3, "Long") }
    expect put_name(lead, oil, "gas").status() == 200
    expect lead.get("/rules/3").text_at("condition") == "medium =" + `"gas"`.pad_start(992)
  })
}

test "an approved procedure stays approved through a rename, and its judgement reads as it did" {
  with_server(() => {
    lead = set_up_refinery()
    path = approved_procedure(new_planner(), 1, strictest)
    approval = lead.get("/judgements/1").body
    expect put_name(lead, h2s, "sour gas").status() == 200
    expect put_name(lead, unit_3, "crude unit").status() == 200
    expect lead.get(path).text_at("status") == "approved"

    skip(24h)
    rechecked = lead.get(path)
    expect rechecked.text_at("status") == "approved"
    expect rechecked.text_at("rechecked_at").starts_with("2027-03-02T")
    expect lead.get("/judgements/1").body == approval
  })
}

test "a refusal names the first rule in id order, whichever its reason, and by its whole name" {
  with_server(() => {
    lead = set_up_refinery()
    (long, pattern) = ("medium =" + `"h2s"`.pad_start(992), "medium like 'h2s'")
    (first, second) = each((long, "{pattern}"), ("{pattern}", long))
    name = `6" line, é`.pad_end(119, 'x')
    add_rule(lead, name, first)
    add_rule(lead, "Second", second)
    expect_affected(lead, h2s, "sour gas", 3, name)

    // Its row is now the last that was saved.
    expect put_rule(lead, 3, 1, first, "double_block").status() == 200
    expect_affected(lead, h2s, "sour gas", 3, "A changed rule")
  })
}

test "a rule's answer is its condition's, even for a point of the other kind" {
  with_server(() => {
    lead = set_up_refinery()
    expect post_rule(lead, `medium contains "oil"`, "racked_out", "Filled").status() == 201
    expect_affected(lead, oil, "water", 3, "Filled")
  })
}

test "a rename's version differs from the last in just its condition, and who saved it when" {
  with_server(() => {
    lead = set_up_refinery()
    expect post_rule(lead, `medium = "oil"`, "racked_out", "Filled").status() == 201
    first = lead.get("/rules/3")
    expect put_name(lead, oil, "ester").status() == 200
    second = lead.get("/rules/3")
    expect lead.get("/rules/3/versions").json_at("items") == "[{first.body},{second.body}]"
    for field in ["name", "method", "kind", "is_retired"] {
      expect second.json_at(field) == first.json_at(field)
    }
  })
}

test "a rule from before there were kinds still holds up a breaker after a rename" {
  with_server(() => {
    (lead, planner) = (set_up_refinery(), new_planner())
    id = new_point(lead, `{"tag":"B-1","energy":"electrical","medium":"h2s"}`)
    helpers.put_rule_of_no_kind(1, 1, `medium = "h2s"`, "double_block")
    expect put_name(lead, h2s, "sour gas").status() == 200
    expect lead.get("/rules/1").text_at("kind") == "any"
    returned = submit_new(planner, [(id, "racked_out")])
    expect returned.json_at("undecided.0.rules") == `[{"id":1,"version":3,"name":"An old rule"}]`
  })
}

test "a rule follows a rename even if its other names have left their lists" {
  with_server(() => {
    lead = set_up_refinery()
    add_rule(lead, "Both", `area in ("unit 4", "unit 3")`)
    helpers.remove_from_under_rules("/areas", "unit 4")
    expect put_name(lead, unit_3, "crude unit").status() == 200
    expect lead.get("/rules/3").text_at("condition") == `area in ("unit 4", "crude unit")`
  })
}

test "a rule follows the rename of a name that no point has" {
  with_server(() => {
    lead = set_up_refinery()
    add_rule(lead, "Spare", `area = "unit 4"`)
    expect put_name(lead, unit_4, "tank farm").int_at("point_count") == 0
    expect lead.get("/rules/3").text_at("condition") == `area = "tank farm"`
  })
}

test "a condition that can't be read is left as it is, and doesn't stop a rename" {
  with_server(() => {
    lead = set_up_refinery()
    helpers.put_rule_of_no_kind(1, 1, `flow_gpm > 10 or medium = "h2s"`, "double_block")
    unreadable = lead.get("/rules/1").body
    expect put_name(lead, h2s, "sour gas").status() == 200
    expect lead.get("/rules/1").body == unreadable and lead.get("/rules/2").int_at("version") == 2
  })
}

test "an edit that was begun before a rename can't undo it" {
  with_server(() => {
    lead = set_up_refinery()
    expect put_name(lead, h2s, "sour gas").status() == 200
    add_names(lead, "/media", ["h2s"])
    expect helpers.put_point(lead, 1, 1, `{"tag":"V-1","medium":"h2s"}`).text_at("code")
      == "stale_version"
    expect put_rule(lead, 1, 1, "medium = 'H2S'", strictest).text_at("code") == "stale_version"
  })
}

test "a rename that's cut off happens whole or not at all, and once if it's sent again" {
  set_time_limit(120s)
  with_server(() => {
    lead = set_up_refinery()
    (before, retrying) = (saved_rows(), lead.with_header("idempotency-key", "k"))
    first = simulate(
      only: [:crash, :lost_request, :lost_reply],
      () => put_name(retrying, h2s, "sour gas"),
    )

    // Until Postgres ends a transaction whose connection went silent, a repeat is told to wait.
    wait(timing.max_judging_time * 2)
    between = saved_rows()
    expect put_name(retrying, h2s, "sour gas").text_at("name") == "sour gas"
    expect versions(lead, "/points") == "2 1 1" and versions(lead, "/rules") == "2 2"
    expect between == saved_rows() or (between == before and first.end is not :status(200))
  })
}
