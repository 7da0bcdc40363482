// A plant that has both breakers and valves.
import server/scenarios { Reply, TestClient, anonymous }
import ./helpers {
  approved_procedure, field_of_each, new_lead, new_planner, new_point, new_procedure, post_rule,
  put_point, put_rule, skip, submit_new, submit_saved, tags, with_server,
}
import ./method { Method }

with scenarios

const high: Str = "voltage_v > 600"
const hot: Str = "temperature_f > 400"
const by_high: Str = `"rules":[{"id":1,"version":1,"name":"High"}]`

// Adds B-1, B-2 and V-1 as points 1 to 3, and the rules High and Hot. Returns a lead and a planner.
fn set_up_mixed_plant() -> (TestClient, TestClient) {
  lead = new_lead()
  _ = new_point(lead, `{"tag":"B-1","energy":"electrical","voltage_v":4160}`)
  _ = new_point(lead, `{"tag":"B-2","energy":"electrical","voltage_v":480}`)
  _ = new_point(lead, `{"tag":"V-1","energy":"thermal","temperature_f":450}`)
  expect post_rule(lead, high, "racked_out", "High").text_at("kind") == "electrical"
  expect post_rule(lead, hot, "double_block_and_bleed", "Hot").text_at("kind") == "valve"
  (lead, new_planner())
}

// Adds X-1, B-3 and M-1 as points 4 to 6.
fn add_doubtful_points(lead: TestClient) {
  _ = new_point(lead, `{"tag":"X-1","temperature_f":70}`)
  _ = new_point(lead, `{"tag":"B-3","energy":"electrical"}`)
  _ = new_point(lead, `{"tag":"M-1","energy":"pneumatic","temperature_f":70,"voltage_v":24}`)
}

fn expect_preview(shown: Reply, covered: Str, undecided: Str) {
  expect tags(shown, "covered") == covered
  expect tags(shown, "undecided") == undecided
}

test "breakers and valves are each judged by the rules of their own kind" {
  with_server(() => {
    (lead, planner) = set_up_mixed_plant()
    expect_preview(lead.get("/rules/1/preview"), covered: "B-1", undecided: "")
    expect_preview(lead.get("/rules/2/preview"), covered: "V-1", undecided: "")

    approval = submit_new(planner, [
      (1, "racked_out"),
      (2, "switch_locked_off"),
      (3, "double_block_and_bleed"),
    ])
    expect approval.text_at("outcome") == "approved" and approval.json_at("unsuited") == "[]"
    expect field_of_each(approval, "judged_by", "name") == "High Hot"
  })
}

test "a condition can be tried as a rule of either kind, or of none" {
  with_server(() => {
    (lead, _) = set_up_mixed_plant()
    path = "/preview?condition={high.percent_encode()}"
    expect_preview(lead.get(path), covered: "B-1", undecided: "V-1")
    expect_preview(lead.get("{path}&kind=electrical"), covered: "B-1", undecided: "")
    expect_preview(lead.get("{path}&kind=valve"), covered: "", undecided: "V-1")
    for kind in ["gas", "any"] { expect lead.get("{path}&kind={kind}").status() == 400 }
  })
}

test "a draft may hold a method of the wrong kind, which is unsuited and not a shortfall" {
  with_server(() => {
    (_, planner) = set_up_mixed_plant()
    path = new_procedure(planner, [
      (1, "fuses_removed"),
      (2, helpers.strictest),
      (3, "racked_out_and_grounded"),
    ])
    expect planner.get(path).text_at("status") == "draft"
    returned = submit_saved(planner, path)
    expect returned.text_at("outcome") == "returned" and returned.json_at("undecided") == "[]"
    expect returned.json_at("shortfalls")
      == `[{"point_id":1,"tag":"B-1","chosen":"fuses_removed","required":"racked_out",`
        + by_high
        + "}]"
    expect returned.json_at("unsuited")
      == `[{"point_id":2,"tag":"B-2","chosen":"double_block_and_bleed_spool_removed",`
        + `"reason":"wrong_kind"},`
        + `{"point_id":3,"tag":"V-1","chosen":"racked_out_and_grounded","reason":"wrong_kind"}]`
  })
}

test "a point whose energy is unknown or mixed isn't approved, even with no rules" {
  with_server(() => {
    (lead, planner) = set_up_mixed_plant()
    add_doubtful_points(lead)
    returned = submit_new(planner, [
      (4, "single_valve"),
      (5, "racked_out_and_grounded"),
      (6, "switch_locked_off"),
    ])
    expect returned.text_at("outcome") == "returned" and returned.json_at("shortfalls") == "[]"
    expect field_of_each(returned, "unsuited", "tag") == "X-1 M-1"
    expect field_of_each(returned, "unsuited", "reason") == "energy_unknown mixed_energy"
    expect returned.json_at("undecided")
      == `[{"point_id":4,"tag":"X-1","missing":["energy","voltage_v"],`
        + by_high
        + "},"
        + `{"point_id":5,"tag":"B-3","missing":["voltage_v"],`
        + by_high
        + "}]"

    _ = put_point(lead, 6, 1, `{"tag":"M-1","energy":"pneumatic","temperature_f":70,"voltage_v":0}`)
    expect submit_new(planner, [(6, "single_valve")]).text_at("outcome") == "approved"

    _ = put_rule(lead, 1, 1, high, "racked_out", is_retired: true)
    _ = put_rule(lead, 2, 1, hot, "double_block_and_bleed", is_retired: true)
    alone = submit_new(planner, [(4, "single_valve")])
    expect alone.text_at("outcome") == "returned" and alone.json_at("judged_by") == "[]"
  })
}

test "the night flags a breaker that now falls short, and a valve that's become a breaker" {
  with_server(() => {
    (lead, planner) = set_up_mixed_plant()
    paths = [
      approved_procedure(planner, 1, "racked_out"),
      approved_procedure(planner, 2, "switch_locked_off"),
      approved_procedure(planner, 3, "double_block_and_bleed"),
    ]
    approvals = List.filled_by(3, at => copy lead.get("/judgements/{at + 1}").body)
    _ = put_rule(lead, 1, 1, high, "racked_out_and_grounded")
    _ = put_point(lead, 3, 1, `{"tag":"V-1","energy":"electrical","voltage_v":120}`)
    skip(17h)
    expect paths.map(path => lead.get(path).text_at("status")) == ["flagged", "approved", "flagged"]

    first = lead.get("/judgements/{lead.get(paths[0]).int_at("judgement_id")}")
    expect field_of_each(first, "shortfalls", "required") == "racked_out_and_grounded"
    third = lead.get("/judgements/{lead.get(paths[2]).int_at("judgement_id")}")
    expect third.json_at("unsuited")
      == `[{"point_id":3,"tag":"V-1","chosen":"double_block_and_bleed","reason":"wrong_kind"}]`
    expect third.json_at("shortfalls") == "[]" and third.json_at("undecided") == "[]"
    for at, approval in approvals { expect lead.get("/judgements/{at + 1}").body == approval }
  })
}

test "anyone who's signed in can see which methods a point may have, and a submission agrees" {
  with_server(() => {
    (lead, planner) = set_up_mixed_plant()
    add_doubtful_points(lead)
    _ = post_rule(lead, "true", "fuses_removed", "Floor")
    crew = helpers.new_member("cal", "crew")

    // Each point's kind, allowed, reason, rules, undecided and missing.
    rows: [(Str, Str, Str, Str, Str, Str)] = [
      (`"electrical"`, `["racked_out","racked_out_and_grounded"]`, "null", "High Floor", "", "[]"),
      (
        `"electrical"`,
        `["fuses_removed","racked_out","racked_out_and_grounded"]`,
        "null",
        "Floor",
        "",
        "[]",
      ),
      (
        `"valve"`,
        `["double_block_and_bleed","double_block_and_bleed_spool_removed"]`,
        "null",
        "Hot",
        "",
        "[]",
      ),
      ("null", "[]", `"energy_unknown"`, "", "High Floor", `["energy","voltage_v"]`),
      (`"electrical"`, "[]", "null", "Floor", "High", `["voltage_v"]`),
      (`"valve"`, "[]", `"mixed_energy"`, "", "", "[]"),
    ]
    for at, (kind, allowed, reason, matching, undecided, missing) in rows {
      shown = crew.get("/points/{at + 1}/methods")
      expect shown.json_at("kind") == kind and shown.json_at("allowed") == allowed
      expect shown.json_at("reason") == reason and shown.json_at("missing") == missing
      expect field_of_each(shown, "rules", "name") == matching
      expect field_of_each(shown, "undecided", "name") == undecided
      for method in Method.all {
        expect (submit_new(planner, [(at + 1, method.name)]).text_at("outcome") == "approved")
          == allowed.contains("\"{method.name}\"")
      }
    }

    expect crew.get("/points/5/methods").json_at("undecided")
      == `[{"id":1,"version":1,"name":"High","method":"racked_out"}]`
    expect crew.get("/points/99/methods").status() == 404
    expect anonymous().get("/points/1/methods").status() == 401
  })
}
