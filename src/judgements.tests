import server/scenarios { kill, start, wait }
import ./helpers {
  add_names, database_accepts, high_pressure, new_lead, new_member, new_planner, new_point,
  new_procedure, plan, post_rule, put_point, put_rule, set_up_plant, submit_new, submit_saved,
  with_server,
}
import ./timing

with scenarios

const first_version: Str = `{"id":1,"version":1,"name":"High pressure"}`

test "a procedure is returned with each shortfall named, and approved once it's mended" {
  with_server(() => {
    (lead, planner) = set_up_plant()
    _ = new_point(lead, `{"tag":"HV-102","energy":"hydraulic","pressure_psi":3000}`)
    _ = new_point(lead, `{"tag":"HV-103","energy":"hydraulic","pressure_psi":3000.01}`)
    path = new_procedure(planner, [(1, "double_block"), (2, "single_valve"), (3, "single_valve")])
    returned = submit_saved(planner, path)
    expect returned.text_at("outcome") == "returned" and returned.int_at("shortfalls.size") == 2
    expect returned.json_at("shortfalls.0")
      == `{"point_id":1,"tag":"HV-101","chosen":"double_block",`
        + `"required":"double_block_and_bleed","rules":[`
        + first_version
        + "]}"
    expect returned.text_at("shortfalls.1.tag") == "HV-103"
    expect planner.get(path).text_at("status") == "returned"

    _ = planner.put(path, plan([
      (1, "double_block_and_bleed"),
      (2, "single_valve"),
      (3, "double_block_and_bleed_spool_removed"),
    ]))
    approved = submit_saved(planner, path)
    expect approved.text_at("outcome") == "approved"
    expect planner.get(path).text_at("status") == "approved"
    expect planner.get(path).int_at("judgement_id") == approved.int_at("id")
    expect planner.get("{path}/judgements").int_at("items.size") == 2
  })
}

test "a missing attribute holds up a procedure until the registry has it" {
  with_server(() => {
    (lead, planner) = set_up_plant()
    id = new_point(lead, `{"tag":"HV-102","energy":"hydraulic"}`)
    path = new_procedure(planner, [(id, "double_block_and_bleed_spool_removed")])
    returned = submit_saved(planner, path)
    expect returned.text_at("outcome") == "returned"
    expect returned.json_at("undecided")
      == `[{"point_id":2,"tag":"HV-102","missing":["pressure_psi"],"rules":[`
        + first_version
        + "]}]"

    _ = put_point(lead, id, 1, `{"tag":"HV-102","energy":"hydraulic","pressure_psi":90}`)
    expect submit_saved(planner, path).text_at("outcome") == "approved"
  })
}

test "a submission is judged by the latest version of each rule that isn't retired" {
  with_server(() => {
    (lead, planner) = set_up_plant()
    _ = post_rule(lead, "true", "double_block")
    path = new_procedure(planner, [(1, "single_valve")])
    _ = put_rule(lead, 1, 1, high_pressure, "double_block_and_bleed", is_retired: true)
    expect submit_saved(planner, path).text_at("shortfalls.0.required") == "double_block"

    _ = put_rule(lead, 1, 2, high_pressure, "double_block_and_bleed_spool_removed")
    returned = submit_saved(planner, path)
    expect returned.text_at("shortfalls.0.required") == "double_block_and_bleed_spool_removed"
    expect returned.int_at("judged_by.size") == 2 and returned.int_at("judged_by.0.version") == 3
  })
}

test "an approval outlasts changes to its rule, its point and its procedure, and a crash" {
  with_server(() => {
    (lead, planner) = set_up_plant()
    path = new_procedure(planner, [(1, "double_block_and_bleed")])
    approval = submit_saved(planner, path)
    expect approval.json_at("judged_by") == "[{first_version}]"

    expect put_rule(lead, 1, 1, "true", "double_block_and_bleed_spool_removed").status() == 200
    expect put_point(lead, 1, 1, `{"tag":"HV-101"}`).status() == 200
    edited = planner.put(path, plan([(1, "single_valve")]))
    expect edited.text_at("status") == "draft" and not edited.contains("judgement_id")
    expect put_point(lead, 1, 2, `{"tag":"HV-999"}`).status() == 200
    kill()
    start([])
    expect lead.get("/judgements/{approval.int_at("id")}").body == approval.body
  })
}

test "only a planner submits, and not what's approved or closed" {
  with_server(() => {
    (lead, planner) = set_up_plant()
    path = new_procedure(planner, [(1, "double_block_and_bleed")])
    for other in [lead, new_member("cal", "crew"), helpers.logged_in("admin")] {
      expect submit_saved(other, path).status() == 403
    }

    expect submit_saved(planner, path).status() == 200
    expect submit_saved(planner, path).text_at("code") == "approved"
    _ = planner.post("{path}/close", "")
    expect submit_saved(planner, path).text_at("code") == "closed"
    expect submit_saved(planner, "/procedures/99").status() == 404
  })
}

test "the database refuses to alter an approval, or to let it cover other steps" {
  with_server(() => {
    (lead, planner) = set_up_plant()
    _ = new_point(lead, `{"tag":"HV-102"}`)
    _ = submit_new(planner, [(1, "double_block_and_bleed")])
    path = new_procedure(planner, [(1, "single_valve")])
    _ = submit_saved(planner, path)

    expect database_accepts("update procedure set title = 'Another title'")
    expect not database_accepts("update judgement set judged_at = now()")
    expect not database_accepts("update procedure set status = 'approved' where id = 2")
    expect not database_accepts("update procedure set status = 'approved', judgement_id = 1")
    expect not database_accepts("update step set method = 'single_valve'")
    expect not database_accepts("insert into step values (1, 1, 2, 'single_valve')")
    expect not database_accepts("delete from step where procedure_id = 1")
    expect not database_accepts("""
      insert into judgement (procedure_id, outcome, findings)
      select 2, 'approved', findings from judgement where id = 2
      """)

    _ = planner.put(path, plan([(1, "double_block")]))  // Now nothing refers to its judgement.
    expect not database_accepts("delete from judgement where id = 2")
  })
}

test "whatever fails during a submission, sending it again leaves one whole judgement" {
  set_time_limit(120s)
  with_server(() => {
    (lead, planner) = set_up_plant()
    path = new_procedure(planner, [(1, "double_block_and_bleed")])
    retrying = planner.with_header("idempotency-key", "k")
    first = simulate(only: [:crash, :lost_request, :lost_reply], () => submit_saved(retrying, path))

    // Until Postgres ends a transaction whose connection went silent, a repeat is told to wait.
    wait(timing.max_judging_time * 2)
    again = submit_saved(retrying, path)
    expect again.text_at("outcome") == "approved"
    if first.end is :status(200) { expect again.body == first.body }
    expect lead.get("{path}/judgements").int_at("items.size") == 1
    expect lead.get(path).text_at("status") == "approved"
    expect lead.get("/judgements/{lead.get(path).int_at("judgement_id")}").body == again.body
  })
}

test "a rule holds for a point whose medium was pasted in with a character that doesn't show" {
  with_server(() => {
    (lead, planner) = (new_lead(), new_planner())
    add_names(lead, "/media", ["crude oil"])
    _ = post_rule(lead, `medium = "crude oil"`, "double_block_and_bleed")
    pasted: [Str] = ["crude\u{a0}oil", "crude  oil", "\u{feff}crude oil", "crude oil\u{200b}"]
    for at, medium in pasted {
      entry = json.object().put("tag", "P{at}").put("energy", "chemical").put("medium", medium)
      id = new_point(lead, entry.finish())
      judged = submit_new(planner, [(id, "single_valve")])
      expect judged.text_at("outcome") == "returned" and judged.int_at("shortfalls.size") == 1
    }
  })
}
