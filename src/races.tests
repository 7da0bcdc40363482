// A simulation of a whole server only has time for about ten orders of its tasks. So here the
// database is slowed, and each race is run over and over with a different head start, so that one
// request begins between each two of the other's statements.
import json
import sim
import tasks
import time
import server/scenarios { Reply, TestClient, becomes_true, move_clock, set_peer, wait }
import server/test_db
import ./helpers {
  account_path, approved_procedure, database_accepts, high_pressure, logged_in, new_member,
  new_point, new_procedure, plan, post_name, post_rule, put_access, put_name, put_point, put_rule,
  set_up_plant, strictest, submit_saved, with_server,
}

with scenarios

const enough: Str = "double_block_and_bleed"
const round_trip = 10ms

// It's longer than any request here takes by itself, so the head starts span every overlap.
const longest_start = round_trip * 35

// `round` runs the race with the head start that it's given, and returns whether the first request
// won.
fn with_every_head_start(round: fn(Duration) -> Bool) {
  set_peer("sql", :slow(round_trip))
  sim.set_max_delay(round_trip / 10)
  wins =
    simulate(only: [], () => List.filled_by(71, step => round(round_trip * step - longest_start)))
  expect wins.has(true) and wins.has(false)
}

// If the head start is negative, `second` has it.
fn race(
  head_start: Duration,
  first: concurrent fn() -> Reply,
  second: concurrent fn() -> Reply,
) -> (Reply, Reply) {
  tasks.all(() => send_ahead_by(head_start, first), () => send_ahead_by(0s - head_start, second))
}

fn send_ahead_by(head_start: Duration, request: fn() -> Reply) -> Reply {
  if head_start < 0s { wait(0s - head_start) }
  began = Clock.monotonic()
  reply = request()
  if head_start == longest_start { expect Clock.monotonic() - began < longest_start }
  reply
}

test "wherever an edit falls in a submission, the weaker steps aren't approved" {
  set_time_limit(120s)
  with_server(() => {
    (_, planner) = set_up_plant()
    with_every_head_start(head_start => {
      path = new_procedure(planner, [(1, enough)])
      (judged, edited) = race(
        head_start,
        () => submit_saved(planner, path),
        () => planner.put(path, plan([(1, "single_valve")])),
      )
      expect edited.status() == 200
      was_first = judged.text_at("steps.0.method") == enough
      expect judged.text_at("outcome") == if was_first { "approved" } else { "returned" }
      shown = planner.get(path)
      expect shown.text_at("status") == if was_first { "draft" } else { "returned" }
      expect shown.text_at("steps.0.method") == "single_valve"
      was_first
    })
  })
}

test "wherever an edit falls in a repeat, that isn't approved if the edit was answered first" {
  set_time_limit(120s)
  with_server(() => {
    (_, planner) = set_up_plant()
    with_every_head_start(head_start => {
      path = new_procedure(planner, [(1, enough)])
      retrying = planner.with_header("idempotency-key", path)
      approval = submit_saved(retrying, path)
      ((again, repeated_at), (edited, edited_at)) = tasks.all(
        () => (send_ahead_by(head_start, () => submit_saved(retrying, path)), Clock.now()),
        () => (
          send_ahead_by(0s - head_start, () => planner.put(path, plan([(1, "single_valve")]))),
          Clock.now(),
        ),
      )
      expect edited.status() == 200 and planner.get(path).text_at("status") == "draft"
      was_first = again.status() == 200
      if was_first {
        // The database's last answer to the repeat may still have been on its way.
        expect again.body == approval.body and repeated_at < edited_at + round_trip
      } else {
        expect again.text_at("code") == "superseded"
      }

      was_first
    })
  })
}

test "wherever a rule's change falls in a submission, the version that's cited decided it" {
  set_time_limit(120s)
  with_server(() => {
    (lead, planner) = set_up_plant()
    with_every_head_start(head_start => {
      lenient = lead.get("/rules/1").int_at("version")
      path = new_procedure(planner, [(1, enough)])
      (judged, changed) = race(
        head_start,
        () => submit_saved(planner, path),
        () => put_rule(lead, 1, lenient, high_pressure, strictest),
      )
      expect changed.status() == 200 and judged.int_at("judged_by.size") == 1
      was_first = judged.text_at("outcome") == "approved"
      expect judged.int_at("judged_by.0.version") == if was_first { lenient } else { lenient + 1 }
      expect put_rule(lead, 1, lenient + 1, high_pressure, enough).status() == 200
      was_first
    })
  })
}

test "wherever one lead's change falls in another's, just one is saved" {
  set_time_limit(120s)
  with_server(() => {
    (lena, _) = set_up_plant()
    lou = new_member("lou", "safety_lead")
    with_every_head_start(head_start => {
      version = lena.get("/rules/1").int_at("version")
      (first, second) = race(
        head_start,
        () => put_rule(lena, 1, version, "true", enough),
        () => put_rule(lou, 1, version, "false", enough),
      )
      was_first = first.status() == 200
      (saved, refused) = if was_first { (first, second) } else { (second, first) }
      expect saved.status() == 200
      expect refused.status() == 409 and refused.text_at("code") == "stale_version"
      expect lena.get("/rules/1/versions").int_at("items.size") == version + 1
      latest = lena.get("/rules/1")
      expect latest.int_at("version") == version + 1
      expect latest.text_at("condition") == if was_first { "true" } else { "false" }
      was_first
    })
  })
}

test "wherever one lead's edit of a point falls in another's, just one is saved" {
  set_time_limit(120s)
  with_server(() => {
    (lena, _) = set_up_plant()
    lou = new_member("lou", "safety_lead")
    with_every_head_start(head_start => {
      version = lena.get("/points/1").int_at("version")
      (first, second) = race(
        head_start,
        () => put_point(lena, 1, version, `{"tag":"HV-101","pressure_psi":3500}`),
        () => put_point(lou, 1, version, `{"tag":"HV-101","pressure_psi":100}`),
      )
      was_first = first.status() == 200
      (saved, refused) = if was_first { (first, second) } else { (second, first) }
      expect saved.int_at("version") == version + 1 and refused.text_at("code") == "stale_version"
      expect lena.get("/points/1").body == saved.body
      was_first
    })
  })
}

test "wherever a name's removal falls in the saving of a point that has it, just one succeeds" {
  set_time_limit(120s)
  with_server(() => {
    (lena, _) = set_up_plant()
    lou = new_member("lou", "safety_lead")
    (attribute, list) = each(("medium", "/media"), ("area", "/areas"))
    with_every_head_start(head_start => {
      name = "name {head_start.ms()}"
      id = post_name(lena, list, name).int_at("id")
      entry = json.object().put("tag", name).put(attribute, name).finish()
      (saved, removed) =
        race(head_start, () => lena.post("/points", entry), () => lou.delete("{list}/{id}"))
      was_first = saved.status() == 201
      if was_first {
        expect removed.status() == 409 and removed.text_at("code") == "name_in_use"
      } else {
        expect removed.status() == 204
        expect saved.status() == 400 and saved.text_at("field") == attribute
      }

      expect post_name(lena, list, name).status() == if was_first { 409 } else { 201 }
      was_first
    })
  })
}

test "wherever a name's removal falls in the saving of a rule that has it, just one succeeds" {
  set_time_limit(120s)
  with_server(() => {
    (lena, _) = set_up_plant()
    lou = new_member("lou", "safety_lead")
    (attribute, list, is_new) = each(("medium", "/media", false), ("area", "/areas", true))
    with_every_head_start(head_start => {
      name = "unit {head_start.ms()}"
      id = post_name(lena, list, name).int_at("id")
      (text, version) = ("{attribute} != \"{name}\"", lena.get("/rules/1").int_at("version"))
      (saved, removed) = race(
        head_start,
        () => if is_new {
          post_rule(lena, text, enough)
        } else {
          put_rule(lena, 1, version, text, enough)
        },
        () => lou.delete("{list}/{id}"),
      )
      was_first = saved.status() == if is_new { 201 } else { 200 }
      if was_first {
        expect removed.status() == 409 and removed.text_at("code") == "name_in_use"
      } else {
        expect removed.status() == 204
        expect saved.status() == 400 and saved.text_at("field") == name
      }

      expect lena.get("/rules").contains(json.quote(text)) == was_first
      expect lena.get(list).contains(json.quote(name)) == was_first
      was_first
    })
  })
}

test "wherever a rename falls in the saving of a point, the point isn't left with the old name" {
  set_time_limit(120s)
  with_server(() => {
    (lena, _) = set_up_plant()
    lou = new_member("lou", "safety_lead")
    (attribute, list, is_new) = each(("medium", "/media", true), ("area", "/areas", false))
    with_every_head_start(head_start => {
      (old_name, new_name) = ("old {head_start.ms()}", "new {head_start.ms()}")
      id = post_name(lena, list, old_name).int_at("id")
      entry = json.object().put("tag", old_name).put(attribute, old_name).finish()
      version = lena.get("/points/1").int_at("version")
      (saved, renamed) = race(
        head_start,
        () => if is_new { lena.post("/points", entry) } else { put_point(lena, 1, version, entry) },
        () => put_name(lou, "{list}/{id}", new_name),
      )
      was_first = saved.status() == if is_new { 201 } else { 200 }
      expect renamed.int_at("point_count") == if was_first { 1 } else { 0 }
      if was_first {
        shown = lena.get("/points/{saved.int_at("id")}")
        expect shown.text_at(attribute) == new_name
        expect shown.int_at("version") == saved.int_at("version") + 1
      } else {
        expect saved.status() == 400 and saved.text_at("field") == attribute
      }

      was_first
    })
  })
}

test "wherever a rename falls in the saving of a rule, the rule isn't left with the old name" {
  set_time_limit(120s)
  with_server(() => {
    (lena, _) = set_up_plant()
    lou = new_member("lou", "safety_lead")
    (attribute, list, is_new) = each(("medium", "/media", false), ("area", "/areas", true))
    with_every_head_start(head_start => {
      (old_name, new_name) = ("old {head_start.ms()}", "new {head_start.ms()}")
      id = post_name(lena, list, old_name).int_at("id")
      (text, version) = ("{attribute} = '{old_name}'", lena.get("/rules/1").int_at("version"))
      (saved, renamed) = race(
        head_start,
        () => if is_new {
          post_rule(lena, text, enough)
        } else {
          put_rule(lena, 1, version, text, enough)
        },
        () => put_name(lou, "{list}/{id}", new_name),
      )
      expect renamed.status() == 200
      was_first = saved.status() == if is_new { 201 } else { 200 }
      if was_first {
        shown = lena.get("/rules/{saved.int_at("id")}")
        expect shown.text_at("condition") == "{attribute} = \"{new_name}\""
        expect shown.int_at("version") == saved.int_at("version") + 1
      } else {
        expect saved.status() == 400 and saved.text_at("field") == old_name
      }

      was_first
    })
  })
}

test "wherever a rename falls in the saving of a point, a pattern doesn't lose that point" {
  set_time_limit(120s)
  with_server(() => {
    (lena, lou) = (helpers.new_lead(), new_member("lou", "safety_lead"))
    _ = post_rule(lena, `area starts_with "old"`, enough)
    with_every_head_start(head_start => {
      name = "old {head_start.ms()}"
      id = post_name(lena, "/areas", name).int_at("id")
      (saved, renamed) = race(
        head_start,
        () => lena.post("/points", json.object().put("tag", name).put("area", name).finish()),
        () => put_name(lou, "/areas/{id}", "new {head_start.ms()}"),
      )
      was_first = saved.status() == 201
      if was_first {
        expect renamed.text_at("code") == "rule_affected"
      } else {
        expect renamed.status() == 200 and saved.text_at("field") == "area"
      }

      was_first
    })
  })
}

test "wherever a rename falls in another's taking of the new name, just one gets it" {
  set_time_limit(120s)
  with_server(() => {
    (lena, lou) = (helpers.new_lead(), new_member("lou", "safety_lead"))
    is_added = each(false, true)
    with_every_head_start(head_start => {
      ids = ["a", "b"].map(
        name => post_name(lena, "/media", "{name} {head_start.ms()}").int_at("id")
      )
      name = "new {head_start.ms()}"
      (first, second) = race(
        head_start,
        () => put_name(lena, "/media/{ids[0]}", name),
        () => if is_added {
          post_name(lou, "/media", name)
        } else {
          put_name(lou, "/media/{ids[1]}", name)
        },
      )
      was_first = first.status() == 200
      (saved, refused) = if was_first { (first, second) } else { (second, first) }
      expect saved.text_at("name") == name and refused.text_at("code") == "name_taken"
      was_first
    })
  })
}

test "wherever one rename falls in another, the point and the rule that they share follow both" {
  set_time_limit(120s)
  with_server(() => {
    (lena, lou) = (helpers.new_lead(), new_member("lou", "safety_lead"))
    for list in ["/media", "/areas"] { _ = post_name(lena, list, "a") }
    _ = new_point(lena, `{"tag":"V-1","medium":"a","area":"a"}`)
    _ = post_rule(lena, `medium = "a" and area = "a"`, enough)
    other = each("/media/1", "/areas/1")
    with_every_head_start(head_start => {
      version = lena.get("/points/1").int_at("version")
      (first, second) = race(
        head_start,
        () => put_name(lena, "/media/1", "lena {version}"),
        () => put_name(lou, other, "lou {version}"),
      )
      expect first.status() == 200 and second.status() == 200
      (shown, rule) = (lena.get("/points/1"), lena.get("/rules/1"))
      expect shown.int_at("version") == version + 2 and rule.int_at("version") == version + 2
      expect rule.text_at("condition")
        == "medium = \"{shown.text_at("medium")}\" and area = \"{shown.text_at("area")}\""
      lena.get("/accounts/{rule.text_at("saved_by")}").text_at("name") == "lou"
    })
  })
}

test "wherever a rename falls in a submission, the point is judged by a rule that has its name" {
  set_time_limit(120s)
  with_server(() => {
    (lead, planner) = (helpers.new_lead(), helpers.new_planner())
    _ = post_name(lead, "/media", "h2s")
    _ = new_point(lead, `{"tag":"V-1","energy":"chemical","medium":"h2s"}`)
    _ = post_rule(lead, `medium = "h2s"`, strictest)
    path = new_procedure(planner, [(1, enough)])
    with_every_head_start(head_start => {
      version = lead.get("/rules/1").int_at("version")
      (judged, renamed) = race(
        head_start,
        () => submit_saved(planner, path),
        () => put_name(lead, "/media/1", "gas {version}"),
      )
      expect renamed.status() == 200 and judged.text_at("outcome") == "returned"
      was_first = judged.text_at("steps.0.point.medium") != "gas {version}"
      expect judged.int_at("shortfalls.0.rules.0.version")
        == if was_first { version } else { version + 1 }
      was_first
    })
  })
}

test "wherever a change of tag falls in a submission, what's shown and registered was approved" {
  set_time_limit(120s)
  with_server(() => {
    (lead, planner) = set_up_plant()
    with_every_head_start(head_start => {
      (tag, other) = ("A{head_start.ms()}", "B{head_start.ms()}")
      id = new_point(lead, json.object().put("tag", tag).put("energy", "other").finish())
      path = new_procedure(planner, [(id, enough)])
      entry = json.object().put("tag", other).put("energy", "other").finish()
      (judged, changed) =
        race(head_start, () => submit_saved(planner, path), () => put_point(lead, id, 1, entry))
      expect judged.text_at("outcome") == "approved"
      approved = judged.text_at("steps.0.point.tag")
      expect planner.get(path).text_at("steps.0.tag") == approved
      expect lead.get("/points/{id}").text_at("tag") == approved
      was_first = approved == tag
      expect changed.status() == if was_first { 409 } else { 200 }
      was_first
    })
  })
}

test "wherever two admins' removals of each other fall, just one is removed" {
  set_time_limit(120s)
  with_server(() => {
    (role, is_disabled) = each(("admin", true), ("crew", false))
    var first = logged_in("admin"), second = new_member("ada", "admin")
    (first_path, second_path) = (account_path("admin"), account_path("ada"))

    // With a third, the database's rule can't be what refuses one of them.
    if each(false, true) { _ = new_member("abe", "admin") }
    with_every_head_start(head_start => {
      (one, other) = race(
        head_start,
        () => put_access(first, second_path, role, is_disabled),
        () => put_access(second, first_path, role, is_disabled),
      )
      was_first = one.status() == 204
      (saved, refused) = if was_first { (one, other) } else { (other, one) }
      expect saved.status() == 204 and refused.status() == if is_disabled { 401 } else { 403 }

      // The one who's left is still an admin, and brings the other back for the next round.
      if was_first {
        expect put_access(first, second_path, "admin", is_disabled: false).status() == 204
        if is_disabled { second = logged_in("ada") }
      } else {
        expect put_access(second, first_path, "admin", is_disabled: false).status() == 204
        if is_disabled { first = logged_in("admin") }
      }

      was_first
    })
  })
}

test "wherever a second submission or a closing falls in a submission, it's approved at most once" {
  set_time_limit(120s)
  with_server(() => {
    (_, planner) = set_up_plant()
    action = each("submit", "close")
    with_every_head_start(head_start => {
      path = new_procedure(planner, [(1, enough)])
      (first, second) = race(
        head_start,
        () => submit_saved(planner, path),
        () => planner.post("{path}/{action}", ""),
      )
      was_first = first.status() == 200
      is_closing = action == "close"
      status = if is_closing { "closed" } else { "approved" }
      if not was_first { expect first.text_at("code") == status }
      expect second.status() == if was_first and not is_closing { 409 } else { 200 }
      expect planner.get(path).text_at("status") == status
      expect planner.get("{path}/judgements").int_at("items.size")
        == if was_first or not is_closing { 1 } else { 0 }
      was_first
    })
  })
}

test "wherever an edit or a closing falls in a recheck, the planner's change stands" {
  set_time_limit(120s)
  with_server(() => {
    (lead, planner) = set_up_plant()
    paths = List.filled_by(60, _ => approved_procedure(planner, 1, enough))
    expect put_rule(lead, 1, 1, high_pressure, strictest).status() == 200
    is_closing = each(false, true)
    set_peer("sql", :slow(round_trip))

    // The recheck looks for work every half second, and the waits span that.
    var flags = 0
    for at, path in paths {
      expect database_accepts("update procedure set recheck_at = now() where id = {at + 1}")
      wait(round_trip * at)
      changed = if is_closing {
        planner.post("{path}/close", "")
      } else {
        planner.put(path, plan([(1, "single_valve")]))
      }

      expect changed.status() == 200
      expect becomes_true(
        10s,
        () => test_db.rows("select id from procedure where recheck_at is not null").is_empty(),
      )
      expect planner.get(path).text_at("status") == if is_closing { "closed" } else { "draft" }
      judgements = planner.get("{path}/judgements")
      if judgements.int_at("items.size") != 1 {
        expect judgements.int_at("items.size") == 2
        flag = planner.get("/judgements/{judgements.int_at("items.1.id")}")
        expect flag.text_at("outcome") == "flagged" and flag.text_at("steps.0.method") == enough
        flags += 1
      }
    }

    expect 0 < flags < paths.size
  })
}

// It could be judged by the old rule, and yet be approved too late for the recheck to find it.
test "a submission that's held up past a rule's change and the night's recheck doesn't slip by both" {
  set_time_limit(120s)
  with_server(() => {
    (lead, planner) = set_up_plant()
    path = new_procedure(planner, [(1, enough)])
    move_clock(16h + 59m)
    wait((time.parse("2027-03-02T01:59:58Z") else panic("that's a time")) - Clock.now())
    set_peer("sql", :slow(round_trip))
    held_after = round_trip * each(1..=20)
    (judged, changed) = tasks.all(
      () => submit_saved(planner, path),
      () => {
        wait(held_after)

        // This holds up the submission's next statement, if it still has one.
        set_peer("sql", :slow(8s), optional: true)
        wait(round_trip * 3 / 2)
        set_peer("sql", :ok)
        put_rule(lead, 1, 1, high_pressure, strictest)
      },
    )

    expect judged.status() == 200 and changed.status() == 200
    wait(30s)
    expect planner.get(path).text_at("status")
      == if judged.text_at("outcome") == "approved" { "flagged" } else { "returned" }
  })
}
