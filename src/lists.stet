// The lists of media and of areas. Points and rules take their names from these, so that a
// misspelling can't hide a point from a rule.
import error
import json { Json }
import sql { Row }
import server/db { Page, Tx }
import server/http { Created, SignedIn }
import server/owned
import server/row_ids { Id }
import server/verbs { Verbs }
import ./access { Areas, Media, SafetyLead }
import ./point { Attribute }

pub fn add_routes(edit router: http.Router<Text>) {
  router.read("GET /media", list_media)
  router.change("POST /media", add_medium)

  router.read("GET /areas", list_areas)
  router.change("POST /areas", add_area)
}

// ## Names
// A new name has to fit both as it's typed and as it's listed, which may be longer. An earlier
// build listed some that don't, and those work as they read. Only the list can tell them from new
// ones, so a TypedName lets through whatever is spelled as a listed name is, and `as_listed` does
// the rest.

fn fits(name: Str) -> Bool { name.size <= 100 }

// A blank one would count as known, and so let a point past the rules that ask about it.
pub type TypedName = Text
  where (fits(it) or point.respelled(it) == it) and not point.respelled(it).is_empty(),
    "must be up to 100 bytes, and not blank"

pub data NewName is Json { name: TypedName }

// Returns the name as it would be listed. Fails with a 400 if that doesn't fit, unless it's the
// entry's own.
pub fn NewName.as_listed(self, own_name: Text? = none) -> Text {
  name = point.respelled(@name)
  if not fits(name) and own_name != name {
    fail error.with_field(error.bad_request("must be up to 100 bytes as it's listed"), "name")
  }

  name
}

// ## Media

pub data Medium is Json, Row { id: Id<Media>, name: Text, point_count: Int }

pub fn counted_media() -> sql.Rows<Medium> {
  """
    select id, name,
      (select count(*) from {access.points()} where point.medium = medium.name) as point_count
    from {access.media()}
    """
}

fn list_media(_: SignedIn<Text>, paging: owned.Wanted<100>) -> Page<Medium> {
  db.page<Medium>(counted_media(), "id", paging.page())
}

fn add_medium(lead: SafetyLead, edit tx: Tx, new: NewName) -> Created<Medium> {
  added = tx.execute_one<Medium>("""
    insert into {access.media_to_write(lead)} (name) values ({new.as_listed()})
    on conflict (name) do nothing returning id, name, 0 as point_count
    """)
  Created(added else fail listed_already())
}

// ## Areas

pub data Area is Json, Row { id: Id<Areas>, name: Text, point_count: Int }

pub fn counted_areas() -> sql.Rows<Area> {
  """
    select id, name,
      (select count(*) from {access.points()} where point.area = area.name) as point_count
    from {access.areas()}
    """
}

fn list_areas(_: SignedIn<Text>, paging: owned.Wanted<100>) -> Page<Area> {
  db.page<Area>(counted_areas(), "id", paging.page())
}

fn add_area(lead: SafetyLead, edit tx: Tx, new: NewName) -> Created<Area> {
  added = tx.execute_one<Area>("""
    insert into {access.areas_to_write(lead)} (name) values ({new.as_listed()})
    on conflict (name) do nothing returning id, name, 0 as point_count
    """)
  Created(added else fail listed_already())
}

// ## Both

// The attributes that have a list.
pub table Kind | attribute: Attribute {
  medium       | :medium
  area         | :area
}

// Returns one of `names` that isn't on the list, if there's any. They have to have been through
// `point.respelled`.
pub fn find_unlisted(edit tx: Tx, kind: Kind, names: [Text]) -> Text? {
  if names.is_empty() { return none }
  listed = match kind {
    :medium => tx.all<Text>("select name from {access.media()} where name = any({names})")
    :area => tx.all<Text>("select name from {access.areas()} where name = any({names})")
  }

  names.first_where(name => not listed.has(name))
}

pub fn listed_already() -> error.Error {
  error.conflict("that name is listed already", code: "name_taken")
}
