// The routes for isolation points. A point is never deleted, since procedures list it.
import error
import format
import json { Json }
import sql { Row }
import unicode
import server/db { Page, Tx }
import server/http { Created, SignedIn }
import server/owned
import server/row
import server/verbs { Verbs }
import ./access { Areas, Media, SafetyLead }
import ./lists { NameList, TypedName }
import ./point { Energy, Fahrenheit, Point, Psi, Volts }

pub fn add_routes(edit router: http.Router<Text>) {
  router.read("GET /points", list_points)
  router.read("GET /points/:id", show_point)
  router.change("POST /points", add_point)
  router.change("PUT /points/:id", replace_point)
}

// The version isn't part of a Point, since judgements save those and have to read back unchanged.
data Registered is Json, Row { point: format.Flat<Point>, version: Int }

data Search is http.Query { tag: Text? = none }

fn list_points(_: SignedIn<Text>, search: Search, paging: owned.Wanted<100>) -> Page<Registered> {
  var rows = access.points()
  if search.tag is some(tag) { rows = rows.where("lower(tag) = lower({tag})") }
  db.page<Registered>(rows, "id", paging.page())
}

fn show_point(_: SignedIn<Text>, id: Int) -> Registered {
  error.found(db.find<Registered>(access.points(), id))
}

// A tag is saved as it's typed, so it has just one spelling, or one point could pass for another.
type NewTag = Text where 1 <= it.size <= 40 and unicode.nfc(unicode.trim(point.as_seen(it))) == it

// Fails with a 400 unless it's a NewTag or the point's own, which an earlier build may have saved.
fn check_tag(tag: Str, own_tag: Text? = none) {
  if own_tag == tag { return }
  _ = error.check_field(
    "tag",
    NewTag.of(tag),
    "must be 1 to 40 bytes, with no hidden character, loose accent, or odd or extra space",
  )
}

// The tag is left to `check_tag`, which needs the point.
data Entry is Json {
  tag: Text,
  energy: Energy? = none,
  pressure_psi: Psi? = none,
  voltage_v: Volts? = none,
  temperature_f: Fahrenheit? = none,
  medium: TypedName? = none,
  area: TypedName? = none,
}

fn add_point(lead: SafetyLead, edit tx: Tx, entry: Entry) -> Created<Registered> {
  check_tag(entry.tag)
  medium = listed_name<Media>(edit tx, entry.medium)
  area = listed_name<Areas>(edit tx, entry.area)
  check_tag_is_free(edit tx, entry.tag, except_id: none)
  Created(row.required(tx.execute_one<Registered>("""
    insert into {access.points_to_write(lead)}
      (tag, energy, pressure_psi, voltage_v, temperature_f, medium, area)
    values ({entry.tag}, {entry.energy}, {entry.pressure_psi}, {entry.voltage_v},
      {entry.temperature_f}, {medium}, {area})
    returning *
    """)))
}

// `replaces_version` keeps two leads who edit at once from undoing each other's change unseen.
data Change is Json { replaces_version: Int, entry: format.Flat<Entry> }

// An attribute that's left out becomes unknown.
fn replace_point(lead: SafetyLead, edit tx: Tx, id: Int, change: Change) -> Registered {
  (entry, found) = (change.entry.value, tx.find<Registered>(access.points(), id))

  // A malformed field is 400 even if the id or the version is wrong, since the others are checked
  // as the body is read. So the tag's check comes before the 404.
  check_tag(entry.tag, own_tag: found?.point.value.tag)
  latest = error.found(found)
  if latest.version != change.replaces_version {
    fail error.conflict("the latest version is {latest.version}", code: "stale_version")
  }

  medium = listed_name<Media>(edit tx, entry.medium)
  area = listed_name<Areas>(edit tx, entry.area)
  if not is_same_tag(entry.tag, latest.point.value.tag) { check_no_approval_lists(edit tx, id) }
  check_tag_is_free(edit tx, entry.tag, except_id: id)
  row.required(tx.execute_one<Registered>("""
    update {access.points_to_write(lead)}
    set tag = {entry.tag}, energy = {entry.energy}, pressure_psi = {entry.pressure_psi},
      voltage_v = {entry.voltage_v}, temperature_f = {entry.temperature_f},
      medium = {medium}, area = {area}, version = version + 1
    where id = {id} returning *
    """))
}

// Returns the name as its list spells it, or fails with a 400 if it isn't there.
fn listed_name<L: NameList>(edit tx: Tx, typed: TypedName?) -> Text? {
  name = point.respelled(try typed)
  if lists.find_unlisted<L>(edit tx, [name]) is not none {
    fail error.with_field(error.bad_request("isn't on the list"), L.attribute.name)
  }

  name
}

fn check_tag_is_free(edit tx: Tx, tag: Str, except_id: Int?) {
  holder = tx.one<Int>("select id from {access.points()} where lower(tag) = lower({tag})")
  if holder is some(id) and holder != except_id {
    fail error.conflict("point {id} has that tag", code: "tag_taken")
  }
}

// Returns whether the two differ at most in case, hidden characters, and the kind or width of a
// gap. Where the gaps are counts, since the registry can hold both "HV 101" and "HV101".
fn is_same_tag(a: Str, b: Str) -> Bool { point.respelled(a) == point.respelled(b) }

fn check_no_approval_lists(edit tx: Tx, point_id: Int) {
  approved = tx.one<Int>("""
    select procedure.id
    from {access.steps()} join {access.procedures()} on procedure.id = step.procedure_id
    where step.point_id = {point_id} and procedure.status = 'approved' limit 1
    """)
  if approved is some(id) {
    fail error.conflict("procedure {id} is approved for this point's tag", code: "point_in_use")
  }
}
