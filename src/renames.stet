// Renaming a medium or an area, in its list and in the points and rules that have it.
import error
import server/db { Tx }
import server/http
import server/verbs { Verbs }
import ./access { Areas, Media, SafetyLead }
import ./condition { Rename }
import ./lists { ListEntry, NameList, NewName }
import ./rules
import ./timing

pub fn add_routes(edit router: http.Router<Text>) {
  // These read and test every rule, as a submission does.
  router.with(timing.slow_route, group => {
    group.change("PUT /media/:id", (lead: SafetyLead, edit tx: Tx, id: Int, new: NewName) => {
      rename_entry<Media>(lead, edit tx, id, new)
    })

    group.change("PUT /areas/:id", (lead: SafetyLead, edit tx: Tx, id: Int, new: NewName) => {
      rename_entry<Areas>(lead, edit tx, id, new)
    })
  })
}

fn rename_entry<L: NameList>(lead: SafetyLead, edit tx: Tx, id: Int, new: NewName) -> ListEntry<L> {
  entry = lists.entry_with_id<L>(edit tx, id)
  name = new.as_listed(own_name: entry.name)
  if name == entry.name { return entry }
  rename = Rename { attribute: L.attribute, old_name: entry.name, new_name: name }

  // A point's name has to be listed, so neither table could otherwise change before the other.
  tx.execute("set constraints point_medium_fkey, point_area_fkey deferred")
  rename_in_list<L>(lead, edit tx, rename)

  // The rules are tried against the points while those still have the old name.
  rules.follow_rename(lead, edit tx, rename)
  rename_in_points<L>(lead, edit tx, rename)
  ListEntry { ..entry, name }
}

// This goes by the list's unique index, since a look at the list would miss a name that's being
// added.
fn rename_in_list<L: NameList>(lead: SafetyLead, edit tx: Tx, rename: Rename) {
  _ = tx.execute_and_count(
    "update {L.entries_to_write(lead)} set name = {rename.new_name} where name = {rename.old_name}"
  ) catch error.Error { cause: :duplicate(_), .. } {
    fail lists.listed_already()
  }
}

fn rename_in_points<L: NameList>(lead: SafetyLead, edit tx: Tx, rename: Rename) {
  tx.execute("""
    update {access.points_to_write(lead)}
    set {L.point_column()} = {rename.new_name}, version = version + 1
    where {L.point_column()} = {rename.old_name}
    """)
}
