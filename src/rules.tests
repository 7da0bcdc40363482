import server/scenarios { checkpoint }
import ./helpers {
  approved_procedure, database_accepts, high_pressure, is_bad_field, is_conflict, new_lead,
  new_member, new_procedure, post_rule, put_rule, put_rule_of_no_kind, set_up_plant, skip,
  strictest, submit_saved, with_server,
}

with scenarios

test "a change saves a new version, and leaves the earlier one as it was" {
  with_server(() => {
    lead = new_lead()
    id = post_rule(lead, "pressure_psi > 3000", "double_block", name: "High pressure").int_at("id")
    first = lead.get("/rules/{id}")
    expect first.int_at("version") == 1 and first.text_at("name") == "High pressure"
    expect lead.get("/accounts/{first.text_at("saved_by")}").text_at("name") == "lena"

    expect put_rule(lead, id, 1, "pressure_psi > 2000", "double_block_and_bleed").status() == 200
    second = lead.get("/rules/{id}")
    expect second.int_at("version") == 2 and second.text_at("condition") == "pressure_psi > 2000"
    expect second.text_at("method") == "double_block_and_bleed"
    expect lead.get("/rules/{id}/versions").json_at("items") == "[{first.body},{second.body}]"
    expect lead.get("/rules").json_at("items") == "[{second.body}]"

    expect lead.get("/rules/99").status() == 404 and lead.get("/rules/99/versions").status() == 404
    expect put_rule(lead, 99, 1, "true", "double_block").status() == 404
  })
}

test "each version has its method's kind" {
  with_server(() => {
    lead = new_lead()
    expect post_rule(lead, "true", "racked_out").text_at("kind") == "electrical"
    expect put_rule(lead, 1, 1, "true", "double_block").text_at("kind") == "valve"
    versions = lead.get("/rules/1/versions")
    expect versions.text_at("items.0.kind") == "electrical"
    expect versions.text_at("items.1.kind") == "valve"
  })
}

test "a rule that names an unknown attribute isn't saved" {
  with_server(() => {
    lead = new_lead()
    refused = post_rule(lead, "flow_gpm > 10", "double_block")
    expect refused.status() == 400 and refused.text_at("field") == "flow_gpm"
    expect lead.get("/rules").int_at("items.size") == 0

    id = post_rule(lead, "true", "double_block").int_at("id")
    expect put_rule(lead, id, 1, "flow_gpm > 10", "double_block").status() == 400
    expect lead.get("/rules/{id}").int_at("version") == 1
  })
}

test "only a safety lead changes rules" {
  with_server(() => {
    id = post_rule(new_lead(), "true", "double_block").int_at("id")
    member = new_member("ann", each("crew", "planner", "admin"))
    expect post_rule(member, "true", "single_valve").status() == 403
    expect put_rule(member, id, 1, "true", "single_valve").status() == 403
    expect member.get("/rules/{id}").int_at("version") == 1
  })
}

test "a rule that's sent again under its idempotency key is saved once" {
  with_server(() => {
    lead = new_lead().with_header("idempotency-key", "k")
    _ = simulate(only: [:lost_reply], () => post_rule(lead, "true", "double_block"))
    expect post_rule(lead, "true", "double_block").status() == 201
    expect lead.get("/rules").int_at("items.size") == 1
  })
}

test "the database refuses to alter or delete a version" {
  with_server(() => {
    _ = post_rule(new_lead(), "true", "double_block")
    expect database_accepts("update rule set created_at = now()")
    expect not database_accepts("update rule_version set method = 'single_valve'")
    expect not database_accepts("delete from rule_version")
  })
}

test "a saved condition that can't be read holds up approvals, by name, until a lead mends it" {
  with_server(() => {
    (lead, planner) = set_up_plant()
    earlier = approved_procedure(planner, 1, strictest)
    put_rule_of_no_kind(1, 1, "flow_gpm > 10", "double_block_and_bleed")

    since = checkpoint()
    path = new_procedure(planner, [(1, strictest)])
    returned = submit_saved(planner, path)
    expect returned.text_at("outcome") == "returned"
    expect returned.json_at("undecided")
      == `[{"point_id":1,"tag":"HV-101","missing":[],`
        + `"rules":[{"id":1,"version":2,"name":"An old rule"}]}]`
    expect since.was_logged("the condition of rule 1 can't be read")

    choices = planner.get("/points/1/methods")
    expect choices.json_at("allowed") == "[]" and choices.int_at("undecided.0.version") == 2

    shown = lead.get("/rules/1/preview")
    expect shown.int_at("covered.count") == 0 and shown.int_at("undecided.count") == 1
    skip(17h)
    expect lead.get(earlier).text_at("status") == "flagged"

    is_retired = each(false, true)
    expect put_rule(lead, 1, 2, high_pressure, strictest, is_retired, kind: "valve").status() == 200
    for waiting in [path, earlier] {
      expect submit_saved(planner, waiting).text_at("outcome") == "approved"
    }
  })
}

test "a rule's name has up to 120 bytes, and its condition up to 1,000" {
  with_server(() => {
    lead = new_lead()
    expect post_rule(lead, "false", "double_block", "é".repeat(60)).status() == 201
    for name in ["é".repeat(61), ""] {
      expect is_bad_field(post_rule(lead, "false", "double_block", name), "name")
    }

    expect post_rule(lead, "false".pad_end(1000), "double_block").status() == 201
    expect is_bad_field(post_rule(lead, "false".pad_end(1001), "double_block"), "condition")
  })
}

test "a retired rule doesn't count toward the 500 in force, and needs room to come back" {
  with_server(() => {
    (lead, method) = (new_lead(), "double_block")
    _ = post_rule(lead, "false", method)
    expect database_accepts(
      "insert into rule (created_at) select now() from generate_series(2, 500)"
    )
    expect database_accepts("""
      insert into rule_version
      select rule.id, version, name, condition, method, is_retired, saved_by, saved_at, kind
      from rule, rule_version where rule.id > 1
      """)

    expect put_rule(lead, 1, 1, "false", method, is_retired: true).status() == 200
    expect post_rule(lead, "false", method).status() == 201
    expect is_conflict(put_rule(lead, 1, 2, "false", method), "too_many_rules")
    retitled = put_rule(lead, 1, 2, "false", method, is_retired: true, name: "Spare")
    expect retitled.text_at("name") == "Spare" and retitled.int_at("version") == 3
    expect put_rule(lead, 2, 1, "false", method, is_retired: true).status() == 200
    expect put_rule(lead, 1, 3, "false", method).int_at("version") == 4
  })
}
