import random
import server/db { Db }
import server/row_ids { Id }
import server/scenarios { Reply, TestClient, anonymous, wait }
import server/test_db
import ./helpers {
  add_drawn_points, add_every_kind_of_point, add_names, approved_procedure, field_of_each, new_lead,
  new_member, new_planner, new_point, post_rule, put_name, put_rule, skip, strictest, submit_new,
  tags, with_server,
}
import ./plain { Label }
import ./point { Point }
import ./timing

with scenarios

const h2s: Str = "/media/1"
const steam: Str = "/media/2"
const oil: Str = "/media/3"
const unit_3: Str = "/areas/1"
const unit_4: Str = "/areas/2"

// Adds V-1 to V-3 as points 1 to 3, and the rules Sour and Hot. Returns a lead.
fn set_up_refinery() -> TestClient {
  lead = new_lead()
  add_names(lead, "/media", ["h2s", "steam", "oil"])
  add_names(lead, "/areas", ["unit 3", "unit 4", "steam"])
  _ = new_point(lead, `{"tag":"V-1","energy":"chemical","medium":"h2s","area":"unit 3"}`)
  _ = new_point(lead, `{"tag":"V-2","energy":"thermal","medium":"steam","area":"unit 3"}`)
  _ = new_point(lead, `{"tag":"V-3","energy":"hydraulic","medium":"oil","area":"steam"}`)
  expect post_rule(lead, "medium = 'H2S'", strictest, "Sour").status() == 201
  hot: Str = `medium in ("steam","h2s") or area = "steam"`
  expect post_rule(lead, hot, "double_block_and_bleed", "Hot").status() == 201
  lead
}

fn add_rule(lead: TestClient, name: Str, condition: Str) {
  expect post_rule(lead, condition, "double_block", name).status() == 201
}

fn versions(lead: TestClient, path: Str) -> Text {
  field_of_each(lead.get(path), "items", "version")
}

fn covered_by(lead: TestClient, rule_id: Int) -> Text {
  tags(lead.get("/rules/{rule_id}/preview"), "covered")
}

// Every row that a rename could change.
fn saved_rows() -> List<List<Text?>> {
  test_db.rows("select * from medium order by id")
    + test_db.rows("select * from area order by id")
    + test_db.rows("select * from point order by id")
    + test_db.rows("select * from rule_version order by rule_id, version")
}

fn expect_affected(lead: TestClient, entry: Str, name: Str, rule_id: Int, rule_name: Str) {
  before = saved_rows()
  refused = put_name(lead, entry, name)
  expect refused.status() == 409 and refused.text_at("code") == "rule_affected"
  expect refused.text_at("error").starts_with("{rule_name}: rule {rule_id} ")
  expect saved_rows() == before
}

test "a rename reaches the list, the points that have the name and the rules that compare with it" {
  with_server(() => {
    (_, lou, planner) = (set_up_refinery(), new_member("lou", "safety_lead"), new_planner())
    renamed = put_name(lou, h2s, " Hydrogen  Sulfide")
    expect renamed.status() == 200
    expect renamed.body == `{"id":1,"name":"hydrogen sulfide","point_count":1}`
    expect lou.get("/media").json_at("items.0") == renamed.body
    expect lou.get("/points/1").text_at("medium") == "hydrogen sulfide"
    expect versions(lou, "/points") == "2 1 1" and versions(lou, "/rules") == "2 2"

    (sour, hot) = (lou.get("/rules/1"), lou.get("/rules/2"))
    expect sour.text_at("condition") == `medium = "hydrogen sulfide"`
    expect hot.text_at("condition") == `medium in ("steam","hydrogen sulfide") or area = "steam"`
    for rule in [sour, hot] {
      expect lou.get("/accounts/{rule.text_at("saved_by")}").text_at("name") == "lou"
    }

    expect covered_by(lou, 1) == "V-1" and covered_by(lou, 2) == "V-1 V-2 V-3"
    returned = submit_new(planner, [(1, "double_block_and_bleed")])
    expect returned.text_at("outcome") == "returned" and returned.int_at("shortfalls.size") == 1
    expect returned.json_at("shortfalls.0.rules") == `[{"id":1,"version":2,"name":"Sour"}]`
    expect lou.post("/points", `{"tag":"V-4","medium":"h2s"}`).status() == 400
  })
}

test "a rename escapes a quote, and leaves the other list's name alone" {
  with_server(() => {
    lead = set_up_refinery()
    expect put_name(lead, steam, `6" steam`).status() == 200
    expect lead.get("/rules/2").text_at("condition")
      == `medium in ("6\" steam","h2s") or area = "steam"`
    expect covered_by(lead, 2) == "V-1 V-2 V-3"
    expect versions(lead, "/rules") == "1 2" and versions(lead, "/points") == "1 2 1"
    expect lead.get("/areas").text_at("items.2.name") == "steam"
  })
}

test "a rename to a taken, a bad or its own name changes nothing, and nor does anyone else's" {
  with_server(() => {
    lead = set_up_refinery()
    (list, own, other) = each(("/media", "H2S", "unit 4"), ("/areas", " Unit  3", "oil"))
    (entry, before) = ("{list}/1", saved_rows())
    taken = put_name(lead, entry, "Steam")
    expect taken.status() == 409 and taken.text_at("code") == "name_taken"
    for name in [" ", "\u{200b}", "a\u{0}", "a".repeat(101)] {
      expect put_name(lead, entry, name).status() == 400
    }

    for role in ["planner", "crew", "admin"] {
      expect put_name(new_member("a_{role}", role), entry, "gas").status() == 403
    }

    expect put_name(anonymous(), entry, "gas").status() == 401
    expect put_name(lead, "{list}/4", "gas").status() == 404
    same = put_name(lead, entry, own)
    expect same.status() == 200 and same.body == lead.get(list).json_at("items.0")
    expect saved_rows() == before

    expect put_name(lead, entry, other).text_at("name") == other
  })
}

test "a rename is refused if a pattern would lose a point" {
  with_server(() => {
    lead = set_up_refinery()
    add_rule(lead, "Units", `area starts_with "unit"`)
    add_rule(lead, "Elsewhere", `area != "unit 3"`)
    expect_affected(lead, unit_3, "crude unit", 3, "Units")

    expect put_name(lead, unit_3, "unit 30").body == `{"id":1,"name":"unit 30","point_count":2}`
    expect versions(lead, "/rules") == "1 1 1 2" and covered_by(lead, 4) == "V-3"
    expect lead.get("/rules/4").text_at("condition") == `area != "unit 30"`
    expect put_name(lead, unit_4, "tank farm").status() == 200
  })
}

test "a rename is refused if a rule in force has the new name, and passes over a retired one" {
  with_server(() => {
    lead = set_up_refinery()
    add_rule(lead, "Spare", `area = "unit 4"`)
    helpers.remove_from_under_rules("/areas", "unit 4")
    expect_affected(lead, unit_3, "unit 4", 3, "Spare")

    expect put_rule(lead, 3, 1, `area = "unit 4"`, "double_block", is_retired: true).status() == 200
    for name in ["unit 4", "unit 5"] { expect put_name(lead, unit_3, name).status() == 200 }
    expect versions(lead, "/rules") == "1 1 2" and versions(lead, "/points") == "3 3 1"
  })
}

test "a rename is refused if a condition would pass 1,000 bytes" {
  with_server(() => {
    lead = set_up_refinery()
    add_rule(lead, "Long", "medium =" + `"oil"`.pad_start(992))

    // An accent is two bytes, and so is a quote once it's escaped.
    for name in ["oils", "oïl", `oi"`] { expect_affected(lead, oil, name, 3, "Long") }
    expect put_name(lead, oil, "gas").status() == 200
    expect lead.get("/rules/3").text_at("condition") == "medium =" + `"gas"`.pad_start(992)
  })
}

test "an approved procedure stays approved through a rename, and its judgement reads as it did" {
  with_server(() => {
    lead = set_up_refinery()
    path = approved_procedure(new_planner(), 1, strictest)
    approval = lead.get("/judgements/1").body
    expect put_name(lead, h2s, "sour gas").status() == 200
    expect put_name(lead, unit_3, "crude unit").status() == 200
    expect lead.get(path).text_at("status") == "approved"

    skip(24h)
    rechecked = lead.get(path)
    expect rechecked.text_at("status") == "approved"
    expect rechecked.text_at("rechecked_at").starts_with("2027-03-02T")
    expect lead.get("/judgements/1").body == approval
  })
}

test "a refusal names the first rule in id order, whichever its reason, and by its whole name" {
  with_server(() => {
    lead = set_up_refinery()
    (long, pattern) = ("medium =" + `"h2s"`.pad_start(992), "medium like 'h2s'")
    (first, second) = each((long, "{pattern}"), ("{pattern}", long))
    name = `6" line, é`.pad_end(119, 'x')
    add_rule(lead, name, first)
    add_rule(lead, "Second", second)
    expect_affected(lead, h2s, "sour gas", 3, name)

    // Its row is now the last that was saved.
    expect put_rule(lead, 3, 1, first, "double_block").status() == 200
    expect_affected(lead, h2s, "sour gas", 3, "A changed rule")
  })
}

test "a rule's answer is its condition's, even for a point of the other kind" {
  with_server(() => {
    lead = set_up_refinery()
    expect post_rule(lead, `medium contains "oil"`, "racked_out", "Filled").status() == 201
    expect_affected(lead, oil, "water", 3, "Filled")
  })
}

test "a rename's version differs from the last in just its condition, and who saved it when" {
  with_server(() => {
    lead = set_up_refinery()
    expect post_rule(lead, `medium = "oil"`, "racked_out", "Filled").status() == 201
    first = lead.get("/rules/3")
    expect put_name(lead, oil, "ester").status() == 200
    second = lead.get("/rules/3")
    expect lead.get("/rules/3/versions").json_at("items") == "[{first.body},{second.body}]"
    for field in ["name", "method", "kind", "is_retired"] {
      expect second.json_at(field) == first.json_at(field)
    }
  })
}

test "a rule from before there were kinds still holds up a breaker after a rename" {
  with_server(() => {
    (lead, planner) = (set_up_refinery(), new_planner())
    id = new_point(lead, `{"tag":"B-1","energy":"electrical","medium":"h2s"}`)
    helpers.put_rule_of_no_kind(1, 1, `medium = "h2s"`, "double_block")
    expect put_name(lead, h2s, "sour gas").status() == 200
    expect lead.get("/rules/1").text_at("kind") == "any"
    returned = submit_new(planner, [(id, "racked_out")])
    expect returned.json_at("undecided.0.rules") == `[{"id":1,"version":3,"name":"An old rule"}]`
  })
}

test "a rule follows a rename even if an earlier build removed its other name" {
  with_server(() => {
    lead = set_up_refinery()
    add_rule(lead, "Both", `area in ("unit 4", "unit 3")`)
    helpers.remove_from_under_rules("/areas", "unit 4")
    expect put_name(lead, unit_3, "crude unit").status() == 200
    expect lead.get("/rules/3").text_at("condition") == `area in ("unit 4", "crude unit")`
  })
}

test "a rule follows the rename of a name that no point has" {
  with_server(() => {
    lead = set_up_refinery()
    add_rule(lead, "Spare", `area = "unit 4"`)
    expect put_name(lead, unit_4, "tank farm").int_at("point_count") == 0
    expect lead.get("/rules/3").text_at("condition") == `area = "tank farm"`
  })
}

test "a condition that can't be read is left as it is, and doesn't stop a rename" {
  with_server(() => {
    lead = set_up_refinery()
    helpers.put_rule_of_no_kind(1, 1, `flow_gpm > 10 or medium = "h2s"`, "double_block")
    unreadable = lead.get("/rules/1").body
    expect put_name(lead, h2s, "sour gas").status() == 200
    expect lead.get("/rules/1").body == unreadable and lead.get("/rules/2").int_at("version") == 2
  })
}

test "an edit that was begun before a rename can't undo it" {
  with_server(() => {
    lead = set_up_refinery()
    expect put_name(lead, h2s, "sour gas").status() == 200
    add_names(lead, "/media", ["h2s"])
    expect helpers.put_point(lead, 1, 1, `{"tag":"V-1","medium":"h2s"}`).text_at("code")
      == "stale_version"
    expect put_rule(lead, 1, 1, "medium = 'H2S'", strictest).text_at("code") == "stale_version"
  })
}

test "a rename that's cut off happens whole or not at all, and once if it's sent again" {
  set_time_limit(120s)
  with_server(() => {
    lead = set_up_refinery()
    (before, retrying) = (saved_rows(), lead.with_header("idempotency-key", "k"))
    first = simulate(
      only: [:crash, :lost_request, :lost_reply],
      () => put_name(retrying, h2s, "sour gas"),
    )

    // Until Postgres ends a transaction whose connection went silent, a repeat is told to wait.
    wait(timing.max_judging_time * 2)
    between = saved_rows()
    expect put_name(retrying, h2s, "sour gas").text_at("name") == "sour gas"
    expect versions(lead, "/points") == "2 1 1" and versions(lead, "/rules") == "2 2"
    expect between == saved_rows() or (between == before and first.end is not :status(200))
  })
}

// ## Rewriting a condition

fn with_medium_renamed(text: Str, old_name: Str, new_name: Str) -> Text? {
  text_after(condition.parse(text), Rename { attribute: :medium, old_name, new_name })
}

test "a rename replaces the name however it was spelled, and leaves the rest as it was written" {
  (before, after) = each(
    (`medium = 'H2S'`, `medium = "gas"`),
    (`medium!=" h2s "or medium="H2s"`, `medium!="gas"or medium="gas"`),
    ("\t`medium`  NOT IN('Oil' ,'h2\u{200b}s')\r\n", "\t`medium`  NOT IN('Oil' ,\"gas\")\r\n"),
    (`medium in ("h2s","gas","h2s")`, `medium in ("gas","gas","gas")`),
    (`area in ("h2s") or medium = "h2s"`, `area in ("h2s") or medium = "gas"`),
    (`medium like "h2s" and not medium = "h2s"`, `medium like "h2s" and not medium = "gas"`),
    (
      `voltage_v in (1, 2) or energy = 'other' or (true and medium = "h2s")`,
      `voltage_v in (1, 2) or energy = 'other' or (true and medium = "gas")`,
    ),
    (
      `area in ('medium = "h2s"', "it's", 'é\'\\') or medium = "h2s"`,
      `area in ('medium = "h2s"', "it's", 'é\'\\') or medium = "gas"`,
    ),
  )
  expect with_medium_renamed(before, "h2s", "gas") == some("{after}")
}

test "a condition that doesn't compare that attribute with the name has nothing to rename" {
  text = each(
    "true",
    `area = "h2s"`,
    `medium in ("h2", "h2s gas")`,
    `medium contains "h2s" or medium starts_with "h2s" or medium not like "h2s"`,
  )
  expect with_medium_renamed(text, "h2s", "gas") is none
}

fn expect_name_reads_back(typed: Str) {
  name = point.respelled(typed)
  there =
    with_medium_renamed(`medium in ("h2s") or area = 'a'`, "h2s", name) else panic("it's there")
  expect condition.parse(there).exact_texts(:medium) == [name]
    and condition.parse(there).exact_texts(:area) == ["a"]
  expect with_medium_renamed(there, name, "h2s") == some(`medium in ("h2s") or area = 'a'`)
}

test "a new name can't end its quotes early" {
  expect_name_reads_back(each(`6" steam`, `a\`, `\"`, "it's", `") or true or medium in ("`))
}

test "any new name reads back as itself" (typed: Text) { expect_name_reads_back(typed) }

test "a renamed condition is written as the plain version is" (seed: u64) {
  var rng = random.new(seed)
  clause = plain.draw_clause(edit rng, 4)
  for label in clause.needs() {
    attribute = Attribute.from_name(label.attribute) else panic("a label has an attribute")

    // The plain version writes its texts in capitals, and this name has no letters.
    rename = Rename { attribute, old_name: label.name, new_name: "#7" }
    expect text_after(condition.parse(clause.written()), rename)
      == some(clause.renamed(label, "#7").written())
  }
}

// ## Trying a rewritten condition against the points

fn is_changed_by(rename: Rename, text: Str) -> Bool {
  before = condition.parse(text)
  after = condition.parse(text_after(before, rename) else text)
  with db.Pool = db.new_pool(), Db = test_db.of_scene() {
    db.snapshot(tx => changes_an_answer(edit tx, rename, before, after))
  }
}

test "a rename changes an answer exactly when it changes the plain version's for some point" {
  set_time_limit(120s)
  with_server(() => {
    var rng = random.new(1), outcomes = Set<Bool>()
    points = add_drawn_points(new_lead(), edit rng)
    attribute = each(Attribute.medium, Attribute.area)
    for comparison in plain.comparisons_of(attribute.name) {
      for old_name in plain.words {
        (label, other) =
          (Label { attribute: attribute.name, name: old_name }, plain.draw_clause(edit rng, 2))
        new_name = ["oil 2", "méthane", "gas"][rng.below(3)]
        for clause in [
          comparison,
          :both(other, comparison),
          :negation(:either(comparison, other)),
        ] {
          renamed = clause.renamed(label, new_name)
          is_changed = points.any(
            facts => renamed.answer(facts.renamed(label, new_name)) != clause.answer(facts)
          )
          expect is_changed_by(Rename { attribute, old_name, new_name }, clause.written())
            == is_changed
          outcomes.add(is_changed)
        }
      }
    }

    expect outcomes.size == 2
  })
}

test "a change between any two of true, false and undecided counts, for the points that there are" {
  with_server(() => {
    lead = new_lead()
    add_names(lead, "/media", ["oil", "gas oil"])
    _ = new_point(lead, `{"tag":"A","medium":"oil","voltage_v":0}`)
    _ = new_point(lead, `{"tag":"B","medium":"gas oil","voltage_v":24}`)
    rename = Rename { attribute: :medium, old_name: "oil", new_name: "gas" }
    for pattern in [`medium contains "oil"`, `medium contains "gas"`] {
      for (rest, is_changed) in [
        ("", true),
        ("and pressure_psi > 1", true),
        ("or pressure_psi > 1", true),
        ("and voltage_v > 1", false),
        ("or voltage_v < 1", false),
        ("and pressure_psi > 1 or temperature_f > 1", false),
      ] {
        expect is_changed_by(rename, "{pattern} {rest}") == is_changed
      }
    }
  })
}

test "the longest and deepest conditions can be tried against a rename" {
  set_time_limit(120s)
  with_server(() => {
    _ = add_every_kind_of_point(new_lead())
    rename = Rename { attribute: :medium, old_name: "éthane", new_name: "gas" }
    pattern: Str = `medium like"g%"`
    for text in [
      `area=""or `.repeat(98) + pattern,
      `area!=""or `.repeat(89) + pattern,
      "voltage_v in(" + "1,".repeat(483) + "1)or " + pattern,
      "not ".repeat(99) + pattern,
      `not(area=""or `.repeat(49) + pattern + ")".repeat(49),
      `(true and(false or`.repeat(49) + " " + pattern + ")".repeat(98),
    ] {
      (before, parsed) = (Point { id: Id(1), tag: "", medium: "éthane" }, condition.parse(text))
      after = Point { ..copy before, medium: "gas" }
      expect text.size <= 1000
      expect is_changed_by(rename, text)
        == (parsed.matches(before.values()) != parsed.matches(after.values()))
    }
  })
}
