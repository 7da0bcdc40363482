import server/scenarios { Reply, kill, start }
import ./helpers {
  add_names, high_pressure, is_conflict, new_lead, new_member, new_planner, new_point,
  new_procedure, plan, post_rule, put_name, put_rule, set_up_plant, submit_saved, submit_with_key,
  with_server,
}

with scenarios

fn is_superseded(reply: Reply) -> Bool { is_conflict(reply, "superseded") }

test "a repeat gets its judgement only until the procedure is edited or judged again" {
  with_server(() => {
    (_, planner) = set_up_plant()
    path = new_procedure(planner, [(1, "double_block_and_bleed")])
    approval = submit_with_key(planner, path, "a")
    expect approval.text_at("outcome") == "approved"
    for _ in 0..2 {
      again = submit_with_key(planner, path, "a")
      expect again.status() == 200 and again.body == approval.body
      kill()
      start([])
    }

    _ = planner.put(path, plan([(1, "single_valve")]))
    expect is_superseded(submit_with_key(planner, path, "a"))
    expect planner.get(path).text_at("status") == "draft"
    expect planner.get("{path}/judgements").int_at("items.size") == 1

    returned = submit_with_key(planner, path, "b")
    expect returned.text_at("outcome") == "returned"
    expect submit_with_key(planner, path, "b").body == returned.body

    _ = planner.put(path, plan([(1, "double_block_and_bleed")]))
    latest = submit_with_key(planner, path, "c")
    expect latest.text_at("outcome") == "approved"
    for key in ["a", "b"] { expect is_superseded(submit_with_key(planner, path, key)) }
    expect submit_with_key(planner, path, "c").body == latest.body
    expect planner.get("{path}/judgements").int_at("items.size") == 3

    other = new_procedure(planner, [(1, "double_block_and_bleed")])
    reused = submit_with_key(planner, other, "c")
    expect reused.status() == 409 and reused.text_at("code") == "key_reused"
  })
}

test "a repeat gets its approval only until the procedure is closed or flagged" {
  with_server(() => {
    (lead, planner) = set_up_plant()
    paths = List.filled_by(2, _ => new_procedure(planner, [(1, "double_block_and_bleed")]))
    for at, key in ["a", "b"] {
      expect submit_with_key(planner, paths[at], key).text_at("outcome") == "approved"
    }

    _ = planner.post("{paths[1]}/close", "")
    expect is_superseded(submit_with_key(planner, paths[1], "b"))

    expect put_rule(lead, 1, 1, high_pressure, helpers.strictest).status() == 200
    expect submit_with_key(planner, paths[0], "a").text_at("outcome") == "approved"
    helpers.skip(17h)
    expect is_superseded(submit_with_key(planner, paths[0], "a"))
    expect planner.get(paths[0]).text_at("status") == "flagged"
    expect planner.get("{paths[0]}/judgements").int_at("items.size") == 2
  })
}

test "a repeat gets its judgement as it was before a rename, and only from the same planner" {
  with_server(() => {
    (lead, planner) = (new_lead(), new_planner())
    add_names(lead, "/media", ["h2s"])
    _ = new_point(lead, `{"tag":"V-1","energy":"chemical","medium":"h2s"}`)
    _ = post_rule(lead, `medium = "h2s"`, "double_block")
    strong = new_procedure(planner, [(1, "double_block")])
    weak = new_procedure(planner, [(1, "single_valve")])
    approved = submit_with_key(planner, strong, "a")
    returned = submit_with_key(planner, weak, "b")
    expect approved.text_at("outcome") == "approved" and returned.text_at("outcome") == "returned"

    expect put_name(lead, "/media/1", "sour gas").status() == 200
    for (path, key, first) in [(strong, "a", approved), (weak, "b", returned)] {
      again = submit_with_key(planner, path, key)
      expect again.status() == 200 and again.body == first.body
      expect again.text_at("steps.0.point.medium") == "h2s"
      expect again.int_at("judged_by.0.version") == 1
    }

    expect is_conflict(submit_with_key(new_member("pia", "planner"), strong, "a"), "approved")
    latest = submit_saved(planner, weak)
    expect latest.text_at("outcome") == "returned" and latest.int_at("judged_by.0.version") == 2
    expect is_superseded(submit_with_key(planner, weak, "b"))
  })
}
