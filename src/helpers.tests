// Steps for the tests that run the real server beside a database of its own.
import json
import random { Rng }
import sql
import server/db { Db, Schema }
import server/scenarios { Reply, TestClient, anonymous, as_user, move_clock, wait }
import server/test_db
import ./database
import ./main
import ./plain { Facts }
import ./point { Point }

pub fn with_server(scene: fn()) { with_server_in("UTC", scene) }

pub fn with_server_in(time_zone: Str, scene: fn()) {
  run_server(time_zone, database.Migrations.steps, [], scene)
}

// The earlier builds whose data still has to open, and how many migrations each had. The comments
// name its last one.
pub table Build     | migrations: Int {
  before_respelling | 21  // closed_is_final
  before_lists      | 22  // respell_labels
  before_kinds      | 30  // an_admin_is_left
  with_long_names   | 33  // make_list_keys_deferrable
}

// Starts the server on the database of an earlier build, which wrote `rows`.
pub fn with_server_after(build: Build, rows: sql.Sql, scene: fn()) {
  run_server("UTC", database.Migrations.steps[..build.migrations], [rows], scene)
}

fn run_server(time_zone: Str, migrations: [db.Step], inserts: [sql.Sql], scene: fn()) {
  zone_setting = "TZ={time_zone}"
  settings: List<Str> = [zone_setting, "ADMIN_NAME=admin", "ADMIN_PASSWORD=password of admin"]
  test_db.run(main.main, migrations, settings: settings, inserts: inserts, scene)
}

pub fn is_bad_field(reply: Reply, field: Str) -> Bool {
  reply.status() == 400 and reply.text_at("field") == field
}

pub fn is_conflict(reply: Reply, code: Str) -> Bool {
  reply.status() == 409 and reply.text_at("code") == code
}

// Returns one field of each item in one of the reply's lists, with a space between them.
pub fn field_of_each(reply: Reply, list: Str, field: Str) -> Text {
  List.filled_by(reply.int_at("{list}.size"), at => reply.text_at("{list}.{at}.{field}")).join(" ")
}

// `points` is one of a preview's lists, such as "covered".
pub fn tags(reply: Reply, points: Str) -> Text { field_of_each(reply, "{points}.items", "tag") }

pub fn try_login(name: Str, password: Str) -> Reply {
  anonymous().post("/login", json.object().put("name", name).put("password", password).finish())
}

pub fn logged_in(name: Str) -> TestClient {
  as_user(name).with_login(try_login(name, "password of {name}"))
}

pub fn post_account(admin: TestClient, name: Str, role: Str) -> Reply {
  body = json.object().put("name", name).put("password", "password of {name}").put("role", role)
  admin.post("/accounts", body.finish())
}

pub fn new_member(name: Str, role: Str) -> TestClient {
  expect post_account(logged_in("admin"), name, role).status() == 201
  logged_in(name)
}

pub fn account_path(name: Str) -> Text {
  "/accounts/{try_login(name, "password of {name}").text_at("id")}"
}

pub fn put_access(admin: TestClient, path: Str, role: Str, is_disabled: Bool) -> Reply {
  admin.put(path, json.object().put("role", role).put("is_disabled", is_disabled).finish())
}

pub fn new_lead() -> TestClient { new_member("lena", "safety_lead") }
pub fn new_planner() -> TestClient { new_member("paul", "planner") }

// `list` is "/media" or "/areas".
pub fn post_name(client: TestClient, list: Str, name: Str) -> Reply {
  client.post(list, json.object().put("name", name).finish())
}

// `entry` is a path such as "/media/1".
pub fn put_name(client: TestClient, entry: Str, name: Str) -> Reply {
  client.put(entry, json.object().put("name", name).finish())
}

pub fn add_names(lead: TestClient, list: Str, names: [Str]) {
  for name in names { expect post_name(lead, list, name).status() == 201 }
}

// Returns the point's id.
pub fn new_point(lead: TestClient, entry: Str) -> Int { lead.post("/points", entry).int_at("id") }

// Every mix of known and missing values of an energy, a pressure and a medium.
pub fn add_every_kind_of_point(lead: TestClient) -> List<Point> {
  add_names(lead, "/media", ["éthane", "iso 5% oil"])
  var points = List<Point>()
  for energy in [`"hydraulic"`, `"thermal"`, "null"] {
    for pressure in ["3000", "3000.01", "null"] {
      for medium in [`"ÉTHANE"`, `"ISO 5% Oil"`, "null"] {
        entry = "\{\"tag\":\"P{points.size}\",\"energy\":{energy},\"pressure_psi\":{pressure},\"medium\":{medium}}"
        points.push(json.decode<Point>(lead.post("/points", entry).body))
      }
    }
  }

  points
}

// Returns the points' facts. The first is tagged P0.
pub fn add_drawn_points(lead: TestClient, edit rng: Rng) -> List<Facts> {
  for list in ["/media", "/areas"] { add_names(lead, list, plain.words) }
  points = List.filled_by(40, _ => plain.draw_facts(edit rng))
  for at, facts in points {
    _ = new_point(lead, "\{{facts.careless(edit rng).members("P{at}")}}")
  }

  points
}

// `entry` is a JSON object, as for `new_point`.
pub fn put_point(lead: TestClient, id: Int, replaces_version: Int, entry: Str) -> Reply {
  lead.put("/points/{id}", "{entry.trim_suffix("}")},\"replaces_version\":{replaces_version}}")
}

// Sends back just what `GET /points/:id` shows.
pub fn save_as_it_reads(lead: TestClient, id: Int) -> Reply {
  shown = lead.get("/points/{id}").body
  lead.put(
    "/points/{id}",
    shown.replace("\"id\":{id},", "").replace(`"version":`, `"replaces_version":`),
  )
}

pub fn post_rule(lead: TestClient, condition: Str, method: Str, name: Str = "A rule") -> Reply {
  body = json.object().put("name", name).put("condition", condition).put("method", method)
  lead.post("/rules", body.finish())
}

pub fn put_rule(
  lead: TestClient,
  id: Int,
  replaces_version: Int,
  condition: Str,
  method: Str,
  is_retired: Bool = false,
  kind: Str? = none,
  name: Str = "A changed rule",
) -> Reply {
  var body = json.object().put("name", name).put("condition", condition).put("method", method)
  if kind is some(named) { body = body.put("kind", named) }
  lead.put(
    "/rules/{id}",
    body.put("replaces_version", replaces_version).put("is_retired", is_retired).finish(),
  )
}

// Sends a statement straight to the database, as a faulty route or another program might.
pub fn database_accepts(statement: sql.Statement) -> Bool {
  with db.Pool = db.new_pool(), Db = test_db.of_scene() {
    changed = db.execute(statement) catch _ { return false }
    expect changed > 0
  }

  true
}

// Adds a version to a rule as a build from before there were kinds did.
pub fn put_rule_of_no_kind(id: Int, replaces_version: Int, condition: Str, method: Str) {
  expect database_accepts("""
    insert into rule_version (rule_id, version, name, condition, method, is_retired, saved_by)
    select rule_id, version + 1, 'An old rule', {condition}, {method}, false, saved_by
    from rule_version where rule_id = {id} and version = {replaces_version}
    """)
}

// Takes a name off its list as an earlier build could, whatever the rules say of it.
pub fn remove_from_under_rules(list: Str, name: Str) {
  expect if list == "/media" {
    database_accepts("delete from medium where name = {name}")
  } else {
    database_accepts("delete from area where name = {name}")
  }
}

data PlannedStep is json.Json { point_id: Int, method: Text }

// Returns a procedure's body. Each step is a point's id and a method.
pub fn plan(steps: [(Int, Str)], title: Str = "Replace the seal") -> Text {
  listed = steps.map(((point_id, method)) => PlannedStep { point_id, method })
  json.object().put("title", title).put("steps", listed).finish()
}

// Returns the procedure's path.
pub fn new_procedure(planner: TestClient, steps: [(Int, Str)]) -> Text {
  "/procedures/{planner.post("/procedures", plan(steps)).int_at("id")}"
}

pub fn submit_saved(planner: TestClient, path: Str) -> Reply { planner.post("{path}/submit", "") }

pub fn submit_with_key(planner: TestClient, path: Str, key: Str) -> Reply {
  submit_saved(planner.with_header("idempotency-key", key), path)
}

// Writes a procedure of these steps, and submits it.
pub fn submit_new(planner: TestClient, steps: [(Int, Str)]) -> Reply {
  submit_saved(planner, new_procedure(planner, steps))
}

// Returns the procedure's path.
pub fn approved_procedure(planner: TestClient, point_id: Int, method: Str) -> Text {
  path = new_procedure(planner, [(point_id, method)])
  expect submit_saved(planner, path).text_at("outcome") == "approved"
  path
}

// Moves the date on, and gives a recheck that's now due the time to finish.
pub fn skip(time: Duration) {
  move_clock(time)
  wait(30s)
}

pub const strictest: Str = "double_block_and_bleed_spool_removed"
pub const high_pressure: Str = `energy = "hydraulic" and pressure_psi > 3000`

// Adds rule 1, which demands double block and bleed at `high_pressure`, and point 1, which it
// matches. Returns a safety lead and a planner.
pub fn set_up_plant() -> (TestClient, TestClient) {
  lead = new_lead()
  expect new_point(lead, `{"tag":"HV-101","energy":"hydraulic","pressure_psi":3500}`) == 1
  expect post_rule(lead, high_pressure, "double_block_and_bleed", "High pressure").int_at("id") == 1
  (lead, new_planner())
}
