// A scene begins at 09:00 UTC, so the first night's recheck is 17 hours later.
import tasks
import server/scenarios { TestClient, becomes_true, kill, move_clock, start, wait }
import server/test_db
import ./helpers {
  approved_procedure, high_pressure, new_point, new_procedure, plan, post_rule, put_point, put_rule,
  set_up_plant, skip, strictest, submit_saved, with_server, with_server_in,
}

with scenarios

fn status_of(client: TestClient, path: Str) -> Text { client.get(path).text_at("status") }

test "overnight, the approved procedures that a stricter rule fails are flagged, and no others" {
  with_server(() => {
    (lead, planner) = set_up_plant()
    weak = approved_procedure(planner, 1, "double_block_and_bleed")
    strong = approved_procedure(planner, 1, strictest)
    done = approved_procedure(planner, 1, "double_block_and_bleed")
    _ = planner.post("{done}/close", "")
    draft = new_procedure(planner, [(1, "single_valve")])
    approval = lead.get("/judgements/1").body

    _ = put_rule(lead, 1, 1, high_pressure, strictest)
    skip(16h + 50m)
    expect status_of(lead, weak) == "approved"
    skip(10m)
    expect [weak, strong, done, draft].map(path => status_of(lead, path))
      == ["flagged", "approved", "closed", "draft"]
    expect lead.get("/procedures?status=flagged").int_at("items.size") == 1
    expect lead.get(strong).text_at("rechecked_at").starts_with("2027-03-02T02:0")
    expect lead.get("{strong}/judgements").int_at("items.size") == 1

    flag = lead.get("/judgements/{lead.get(weak).int_at("judgement_id")}")
    expect flag.text_at("outcome") == "flagged"
      and flag.text_at("shortfalls.0.required") == strictest
    expect flag.int_at("shortfalls.0.rules.0.version") == 2
    expect lead.get("/judgements/1").body == approval
  })
}

test "on a later night, a changed point or an undecided rule flags a procedure too" {
  with_server(() => {
    (lead, planner) = set_up_plant()
    id = new_point(lead, `{"tag":"HV-102","energy":"hydraulic","pressure_psi":90}`)
    path = approved_procedure(planner, id, "single_valve")
    skip(17h)
    expect status_of(lead, path) == "approved"

    if each(true, false) {
      _ = put_point(lead, id, 1, `{"tag":"HV-102","energy":"hydraulic","pressure_psi":9000}`)
    } else {
      _ = post_rule(lead, "temperature_f > 140", "single_valve")
    }

    skip(24h)
    expect status_of(lead, path) == "flagged"
  })
}

test "a flag stays until a planner submits the procedure again" {
  with_server(() => {
    (lead, planner) = set_up_plant()
    path = approved_procedure(planner, 1, "double_block_and_bleed")
    _ = put_rule(lead, 1, 1, high_pressure, strictest)
    skip(17h)
    _ = put_rule(lead, 1, 2, high_pressure, "double_block")
    skip(24h)
    expect status_of(lead, path) == "flagged"
    expect lead.get("{path}/judgements").int_at("items.size") == 2
    expect submit_saved(planner, path).text_at("outcome") == "approved"
  })
}

test "night is by the plant's clock" {
  with_server_in("CST6", () => {
    (lead, planner) = set_up_plant()
    path = approved_procedure(planner, 1, "double_block_and_bleed")
    _ = put_rule(lead, 1, 1, high_pressure, strictest)
    skip(22h + 50m)
    expect status_of(lead, path) == "approved"
    skip(10m)
    expect status_of(lead, path) == "flagged"
  })
}

test "a recheck that's missed or cut short by a crash is made up, once" {
  set_time_limit(120s)
  with_server(() => {
    (lead, planner) = set_up_plant()
    paths = List.filled_by(2, _ => approved_procedure(planner, 1, "double_block_and_bleed"))
    _ = put_rule(lead, 1, 1, high_pressure, strictest)
    kill()
    wait(20h)
    start([])
    wait(each(0ms, 500ms, 1s, 5s))
    kill()
    start([])
    for path in paths {
      expect becomes_true(2m, () => status_of(lead, path) == "flagged")
      expect lead.get("{path}/judgements").int_at("items.size") == 2
    }
  })
}

test "a procedure that's closed or edited while it waits for its recheck isn't flagged" {
  with_server(() => {
    (lead, planner) = set_up_plant()
    closed = approved_procedure(planner, 1, "double_block_and_bleed")
    edited = approved_procedure(planner, 1, "double_block_and_bleed")
    _ = put_rule(lead, 1, 1, high_pressure, strictest)
    expect helpers.database_accepts(
      "update procedure set recheck_at = now() + interval '10 seconds'"
    )
    _ = tasks.all(
      () => planner.post("{closed}/close", ""),
      () => planner.put(edited, plan([(1, "single_valve")])),
    )
    wait(30s)
    expect status_of(lead, closed) == "closed" and status_of(lead, edited) == "draft"
    expect test_db.rows("select id from procedure where recheck_at is not null").is_empty()
  })
}

test "the recheck still runs on the night when the clocks change" {
  // These zones change on the scene's first night. The first has no 02:00 then.
  with_server_in(each("CST6CDT,M3.1.2,M11.1.0", "CST6CDT,M10.1.0,M3.1.2"), () => {
    (lead, planner) = set_up_plant()
    path = approved_procedure(planner, 1, "double_block_and_bleed")
    _ = put_rule(lead, 1, 1, high_pressure, strictest)
    skip(21h)
    expect status_of(lead, path) == "approved"
    skip(2h)
    expect status_of(lead, path) == "flagged"
  })
}

test "whatever fails during the recheck, the procedure is flagged once" {
  set_time_limit(120s)
  with_server(() => {
    (lead, planner) = set_up_plant()
    path = approved_procedure(planner, 1, "double_block_and_bleed")
    _ = put_rule(lead, 1, 1, high_pressure, strictest)
    move_clock(16h + 59m + 45s)
    wait(12s)
    expect status_of(lead, path) == "approved"
    simulate(only: [:crash, :lost_request, :lost_reply], () => wait(4s))
    expect becomes_true(15m, () => status_of(lead, path) == "flagged")
    expect lead.get("{path}/judgements").int_at("items.size") == 2
  })
}

test "procedures whose recheck fails hold up no others, and are tried again" {
  set_time_limit(120s)
  with_server(() => {
    (lead, planner) = set_up_plant()
    id = new_point(lead, `{"tag":"HV-102","energy":"hydraulic","pressure_psi":9000}`)
    failing = List.filled_by(3, _ => approved_procedure(planner, id, "double_block_and_bleed"))
    other = approved_procedure(planner, 1, "double_block_and_bleed")
    _ = put_rule(lead, 1, 1, high_pressure, strictest)
    expect helpers.database_accepts(
      "update point set energy = 'unreadable', version = 2 where id = {id}"
    )
    skip(17h)
    expect status_of(lead, other) == "flagged"
    expect test_db.rows("select id from procedure where recheck_at is not null").size == 3

    expect helpers.database_accepts(
      "update point set energy = 'hydraulic', version = 3 where id = {id}"
    )
    expect becomes_true(2m, () => failing.all(path => status_of(lead, path) == "flagged"))
  })
}
