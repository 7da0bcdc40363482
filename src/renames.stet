// Renaming a medium or an area, in its list and in the points and rules that have it.
import error
import server/db { Tx }
import server/http
import server/verbs { Verbs }
import ./access { SafetyLead }
import ./condition { Rename }
import ./lists { Area, Kind, Medium, NewName }
import ./rules
import ./timing

pub fn add_routes(edit router: http.Router<Text>) {
  // These read and test every rule, as a submission does.
  router.with(timing.slow_route, group => {
    group.change("PUT /media/:id", rename_medium)
    group.change("PUT /areas/:id", rename_area)
  })
}

fn rename_medium(lead: SafetyLead, edit tx: Tx, id: Int, new: NewName) -> Medium {
  medium = error.found(tx.find<Medium>(lists.counted_media(), id))
  name = new.as_listed(own_name: medium.name)
  rename(lead, edit tx, :medium, medium.name, name)
  Medium { ..medium, name }
}

fn rename_area(lead: SafetyLead, edit tx: Tx, id: Int, new: NewName) -> Area {
  area = error.found(tx.find<Area>(lists.counted_areas(), id))
  name = new.as_listed(own_name: area.name)
  rename(lead, edit tx, :area, area.name, name)
  Area { ..area, name }
}

fn rename(lead: SafetyLead, edit tx: Tx, kind: Kind, old_name: Str, new_name: Str) {
  if new_name == old_name { return }
  change = Rename { attribute: kind.attribute, old_name, new_name }

  // A point's name has to be listed, so neither table could otherwise change before the other.
  tx.execute("set constraints point_medium_fkey, point_area_fkey deferred")
  rename_entry(lead, edit tx, kind, change)

  // The rules are tried against the points while those still have the old name.
  rules.follow_rename(lead, edit tx, change)
  rename_points(lead, edit tx, kind, change)
}

// This goes by the list's unique index, since a look at the list would miss a name that's being
// added.
fn rename_entry(lead: SafetyLead, edit tx: Tx, kind: Kind, change: Rename) {
  (old_name, new_name) = (change.old_name, change.new_name)
  _ = match kind {
    :medium => tx.execute_and_count(
      "update {access.media_to_write(lead)} set name = {new_name} where name = {old_name}"
    )
    :area => tx.execute_and_count(
      "update {access.areas_to_write(lead)} set name = {new_name} where name = {old_name}"
    )
  } catch error.Error { cause: :duplicate(_), .. } {
    fail lists.listed_already()
  }
}

fn rename_points(lead: SafetyLead, edit tx: Tx, kind: Kind, change: Rename) {
  (points, old_name, new_name) = (access.points_to_write(lead), change.old_name, change.new_name)
  match kind {
    :medium => tx.execute(
      "update {points} set medium = {new_name}, version = version + 1 where medium = {old_name}"
    )
    :area => tx.execute(
      "update {points} set area = {new_name}, version = version + 1 where area = {old_name}"
    )
  }
}
