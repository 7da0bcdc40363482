import server/scenarios
import ./helpers {
  database_accepts, is_bad_field, new_lead, new_member, new_planner, new_point, new_procedure, plan,
  with_server,
}

with scenarios

test "a planner writes a procedure, and any planner may change it" {
  with_server(() => {
    (lead, planner) = (new_lead(), new_planner())
    (inlet, outlet) = (new_point(lead, `{"tag":"inlet"}`), new_point(lead, `{"tag":"outlet"}`))
    path = new_procedure(planner, [(outlet, "double_block"), (inlet, "single_valve")])
    shown = lead.get(path)
    expect shown.text_at("status") == "draft" and shown.int_at("steps.size") == 2
    expect shown.json_at("steps.0") == `{"point_id":2,"tag":"outlet","method":"double_block"}`

    expect new_member("pia", "planner").put(path, plan([(inlet, "double_block")])).status() == 200
    expect lead.get(path).json_at("steps")
      == `[{"point_id":1,"tag":"inlet","method":"double_block"}]`
    expect planner.put("/procedures/99", plan([(inlet, "double_block")])).status() == 404
  })
}

test "a procedure lists at least one point, each known and listed once" {
  with_server(() => {
    (id, planner) = (new_point(new_lead(), `{"tag":"inlet"}`), new_planner())
    path = new_procedure(planner, [(id, "double_block")])
    before = planner.get(path).body
    for body in [
      plan([]),
      plan([(id, "duct_tape")]),
      plan([(id, "single_valve"), (99, "double_block")]),
      plan([(id, "double_block"), (id, "single_valve")]),
    ] {
      expect planner.post("/procedures", body).status() == 400
      expect planner.put(path, body).status() == 400
    }

    expect planner.get(path).body == before and planner.get("/procedures").int_at("items.size") == 1
  })
}

fn single_valves(point_ids: [Int]) -> Text { plan(point_ids.map(id => (id, "single_valve"))) }

test "a procedure has up to 200 steps, and the first bad one is what's refused" {
  with_server(() => {
    planner = new_planner()
    expect database_accepts("insert into point (tag) select 'P' || generate_series(1, 201)")
    too_many = planner.post("/procedures", single_valves(List.filled_by(201, at => at + 1)))
    expect is_bad_field(too_many, "steps")
    for (ids, code) in [([1, 999, 1], "unknown_point"), ([1, 1, 999], "repeated_point")] {
      refused = planner.post("/procedures", single_valves(ids))
      expect refused.status() == 400 and refused.text_at("code") == code
    }
  })
}

test "a title has 1 to 200 characters" {
  with_server(() => {
    (id, planner) = (new_point(new_lead(), `{"tag":"inlet"}`), new_planner())
    steps: [(Int, Str)] = [(id, "single_valve")]
    expect planner.post("/procedures", plan(steps, "é".repeat(200))).status() == 201
    for title in ["é".repeat(201), ""] {
      expect is_bad_field(planner.post("/procedures", plan(steps, title)), "title")
    }
  })
}

test "a closed procedure stays as it is" {
  with_server(() => {
    (id, planner) = (new_point(new_lead(), `{"tag":"inlet"}`), new_planner())
    path = new_procedure(planner, [(id, "double_block")])
    _ = new_procedure(planner, [(id, "double_block")])
    expect planner.post("{path}/close", "").text_at("status") == "closed"
    expect planner.put(path, plan([(id, "single_valve")])).text_at("code") == "closed"
    expect planner.get("/procedures?status=closed").int_at("items.size") == 1
    expect planner.get("/procedures").int_at("items.size") == 2
  })
}

test "only a planner writes or closes a procedure" {
  with_server(() => {
    id = new_point(new_lead(), `{"tag":"inlet"}`)
    path = new_procedure(new_planner(), [(id, "double_block")])
    member = new_member("ann", each("crew", "safety_lead", "admin"))
    expect member.post("/procedures", plan([(id, "single_valve")])).status() == 403
    expect member.put(path, plan([(id, "single_valve")])).status() == 403
    expect member.post("{path}/close", "").status() == 403
    expect member.get(path).text_at("status") == "draft"
  })
}
