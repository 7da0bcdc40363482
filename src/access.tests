// These find each route by themselves, including any that's added later.
import server/access_test { Customer }
import server/request_search
import server/scenarios
import server/test_db
import ./helpers {
  logged_in, new_member, new_point, new_procedure, plan, post_name, post_rule, put_name, put_point,
  put_rule, submit_saved, with_server,
}

with scenarios

fn entry(tag: Str, name: Str) -> Text {
  named = json.object().put("tag", tag).put("medium", name).put("area", name)
  measured = named.put("pressure_psi", 5).put("voltage_v", 0).put("temperature_f", 70)
  measured.put("energy", "hydraulic").finish()
}

fn set_up_shift(name: Str) -> Customer {
  lead = new_member("{name}_lead", "safety_lead")
  planner = new_member("{name}_planner", "planner")
  crew = new_member("{name}_crew", "crew")

  for list in ["/media", "/areas"] {
    _ = post_name(lead, list, name)
    id = post_name(lead, list, "{name} misspelled").int_at("id")
    _ = put_name(lead, "{list}/{id}", "{name} unused")
  }

  // The point ends with another tag than it had, so that these requests can succeed again.
  point_id = new_point(lead, entry("{name} 1", name))
  for version in 1..=2 {
    _ = put_point(lead, point_id, version, entry("{name} {version + 1}", name))
  }

  rule_id = post_rule(lead, "pressure_psi > 1", "single_valve", name).int_at("id")
  _ = put_rule(lead, rule_id, 1, "pressure_psi > 2", "racked_out", kind: "electrical")
  _ = put_rule(lead, rule_id, 2, "pressure_psi > 2", "double_block_and_bleed", kind: "valve")
  _ = put_rule(lead, rule_id, 3, "pressure_psi > 2", "double_block")
  _ = lead.get("/preview?condition=true")
  path = new_procedure(planner, [(point_id, "single_valve")])
  _ = submit_saved(planner, path)
  _ = planner.put(path, plan([(point_id, "double_block")]))
  _ = submit_saved(planner, path)
  _ = new_procedure(planner, [(point_id, "double_block")])

  Customer {
    people: [lead, planner, crew],
    never_changes: [
      ([planner, crew], "select * from rule_version"),
      ([planner, crew], "select * from point"),
      ([planner, crew], "select * from medium"),
      ([planner, crew], "select * from area"),
      ([lead, crew], "select * from judgement"),
      ([lead, crew], "select * from procedure"),
      ([lead, crew], "select * from step"),
    ],
  }
}

test "no route lets a role change what belongs to another" {
  set_time_limit(5m)
  access_test.run(
    with_server,
    set_up_shift,
    [
      :shared("/*"),
      :untested("/accounts"),  // Only an admin can call these two, and accounts.tests tries them.
      :untested("PUT /accounts/:id"),
    ],
    read_rows: test_db.rows,
  )
}

// The search goes on for longer while any route has saved nothing, so it needs an admin too.
fn set_up_shift_and_admin(name: Str) -> Customer {
  var shift = set_up_shift(name)
  admin = logged_in("admin")
  spare_id = helpers.post_account(admin, "{name}_spare", "crew").text_at("id")
  _ = admin.put("/accounts/{spare_id}", `{"role":"planner","is_disabled":false}`)
  shift.people.push(admin)
  shift
}

// Each seed first starts about 90 servers to find out what the routes take, and that costs more
// than its search does. So there are fewer seeds than usual, and each sends more requests.
type Seed = request_search.Seed where it < 16

test "no series of requests breaks a rule of the database's, or gets a 500" (seed: Seed) {
  set_time_limit(10m)
  request_search.run(with_server, seed, set_up_shift_and_admin, requests: 1600)
}
