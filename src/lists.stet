// The lists of media and of areas. Points and rules take their names from these, so that a
// misspelling can't hide a point from a rule.
import error
import json { Json }
import sql { Row }
import server/db { Page, Tx }
import server/http { Created, SignedIn }
import server/owned
import server/row_ids { Id }
import server/verbs { Verbs }
import ./access { Areas, Media, SafetyLead }
import ./point { Attribute }
import ./timing
import ./versions

// A handler can't be generic, so each is a closure that names its list.
pub fn add_routes(edit router: http.Router<Text>) {
  router.read("GET /media", (_: SignedIn<Text>, paging: Paging) => list_entries<Media>(paging))
  router.read("GET /areas", (_: SignedIn<Text>, paging: Paging) => list_entries<Areas>(paging))
  router.change("POST /media", (lead: SafetyLead, edit tx: Tx, new: NewName) => {
    add_entry<Media>(lead, edit tx, new)
  })

  router.change("POST /areas", (lead: SafetyLead, edit tx: Tx, new: NewName) => {
    add_entry<Areas>(lead, edit tx, new)
  })

  // These read every rule, as a submission does.
  router.with(timing.slow_route, group => {
    group.change("DELETE /media/:id", (lead: SafetyLead, edit tx: Tx, id: Int) => {
      remove_entry<Media>(lead, edit tx, id)
    })

    group.change("DELETE /areas/:id", (lead: SafetyLead, edit tx: Tx, id: Int) => {
      remove_entry<Areas>(lead, edit tx, id)
    })
  })
}

// ## The two lists

// All that differs between them. Each is a type, since a reply's Id has to say which table it's in.
pub trait NameList: sql.Named + row_ids.Table of Int {
  const attribute: Attribute
  point_column() -> sql.Fragment<Self>
  entries() -> sql.Rows<Self>
  entries_to_write(lead: SafetyLead) -> sql.Writable<Self, sql.Everyone>
}

pub Media is NameList {
  attribute = :medium
  fn point_column() -> sql.Fragment<Media> { "medium" }
  fn entries() -> sql.Rows<Media> { access.media() }
  fn entries_to_write(lead: SafetyLead) -> sql.Writable<Media, sql.Everyone> {
    access.media_to_write(lead)
  }
}

pub Areas is NameList {
  attribute = :area
  fn point_column() -> sql.Fragment<Areas> { "area" }
  fn entries() -> sql.Rows<Areas> { access.areas() }
  fn entries_to_write(lead: SafetyLead) -> sql.Writable<Areas, sql.Everyone> {
    access.areas_to_write(lead)
  }
}

// ## Names
// A new name has to fit both as it's typed and as it's listed, which may be longer. An earlier
// build listed some that don't, and those work as they read. Only the list can tell them from new
// ones, so a TypedName lets through whatever is spelled as a listed name is, and `as_listed` does
// the rest.

fn fits(name: Str) -> Bool { name.size <= 100 }

// A blank one would count as known, and so let a point past the rules that ask about it.
pub type TypedName = Text
  where (fits(it) or point.respelled(it) == it) and not point.respelled(it).is_empty(),
    "must be up to 100 bytes, and not blank"

pub data NewName is Json { name: TypedName }

// Returns the name as it would be listed. Fails with a 400 if that doesn't fit, unless it's the
// entry's own.
pub fn NewName.as_listed(self, own_name: Text? = none) -> Text {
  name = point.respelled(@name)
  if not fits(name) and own_name != name {
    fail error.with_field(error.bad_request("must be up to 100 bytes as it's listed"), "name")
  }

  name
}

// Returns one of `names` that isn't on the list, if there's any. They have to have been through
// `point.respelled`.
pub fn find_unlisted<L: NameList>(edit tx: Tx, names: [Text]) -> Text? {
  if names.is_empty() { return none }
  listed = tx.all<Text>("select name from {L.entries()} where name = any({names})")
  names.first_where(name => not listed.has(name))
}

pub fn listed_already() -> error.Error {
  error.conflict("that name is listed already", code: "name_taken")
}

// ## Entries

pub data ListEntry<L: NameList> { id: Id<L>, name: Text, point_count: Int }

pub ListEntry<L> is Json, Row

fn counted_entries<L: NameList>() -> sql.Rows<ListEntry<L>> {
  """
    select id, name,
      (select count(*) from {access.points()} where {L.point_column()} = entry.name) as point_count
    from {L.entries()} entry
    """
}

// Fails with a 404 if there's none.
pub fn entry_with_id<L: NameList>(edit tx: Tx, id: Int) -> ListEntry<L> {
  error.found(tx.find<ListEntry<L>>(counted_entries<L>(), id))
}

type Paging = owned.Wanted<100>

fn list_entries<L: NameList>(paging: Paging) -> Page<ListEntry<L>> {
  db.page<ListEntry<L>>(counted_entries<L>(), "id", paging.page())
}

fn add_entry<L: NameList>(lead: SafetyLead, edit tx: Tx, new: NewName) -> Created<ListEntry<L>> {
  added = tx.execute_one<ListEntry<L>>("""
    insert into {L.entries_to_write(lead)} (name) values ({new.as_listed()})
    on conflict (name) do nothing returning id, name, 0 as point_count
    """)
  Created(added else fail listed_already())
}

fn remove_entry<L: NameList>(lead: SafetyLead, edit tx: Tx, id: Int) {
  entry = entry_with_id<L>(edit tx, id)
  if entry.point_count > 0 {
    fail error.conflict("a point has that name", code: "name_in_use")
  }

  check_no_rule_compares_with(edit tx, L.attribute, entry.name)
  tx.must_change("delete from {L.entries_to_write(lead)} where id = {id}")
}

// Fails with a 409 at the first rule in force that compares the attribute with the name by `=`,
// `!=` or `in`. A condition that can't be read has no names.
fn check_no_rule_compares_with(edit tx: Tx, attribute: Attribute, name: Str) {
  for rule in versions.rules_in_force(edit tx) {
    if rule.condition is some(readable) and readable.exact_texts(attribute).has(name) {
      refusal = error.conflict("rule {rule.citation.id} has that name", code: "name_in_use")
      fail error.with_field(refusal, rule.citation.name)
    }
  }
}
