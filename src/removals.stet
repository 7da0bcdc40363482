// Removing a medium or an area from its list, once no point and no rule in force has it.
import error
import server/db { Tx }
import server/http
import server/verbs { Verbs }
import ./access { SafetyLead }
import ./lists { Area, Kind, Medium }
import ./rules
import ./timing

pub fn add_routes(edit router: http.Router<Text>) {
  // These read every rule, as a submission does.
  router.with(timing.slow_route, group => {
    group.change("DELETE /media/:id", remove_medium)
    group.change("DELETE /areas/:id", remove_area)
  })
}

fn remove_medium(lead: SafetyLead, edit tx: Tx, id: Int) {
  medium = error.found(tx.find<Medium>(lists.counted_media(), id))
  check_is_unused(edit tx, :medium, medium.name, medium.point_count)
  tx.must_change("delete from {access.media_to_write(lead)} where id = {id}")
}

fn remove_area(lead: SafetyLead, edit tx: Tx, id: Int) {
  area = error.found(tx.find<Area>(lists.counted_areas(), id))
  check_is_unused(edit tx, :area, area.name, area.point_count)
  tx.must_change("delete from {access.areas_to_write(lead)} where id = {id}")
}

fn check_is_unused(edit tx: Tx, kind: Kind, name: Str, point_count: Int) {
  if point_count > 0 {
    fail error.conflict("a point has that name", code: "name_in_use")
  }

  rules.check_none_compares_with(edit tx, kind.attribute, name)
}
