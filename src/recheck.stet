// Judges every approved procedure again each night, since its rules or its points may have changed.
// Each has a transaction of its own, so one that fails is tried again and holds up no others.
import zone { Zone }
import server/db { Tx }
import server/http
import server/jobs_sql
import ./access
import ./judgements

// If the server is down at this hour, the recheck begins when it next starts.
const hour = 2

pub fn add_jobs(edit router: http.Router<Text>, plant_zone: Zone) {
  router.background(() => jobs_sql.daily("nightly recheck", plant_zone, mark_all_due, hour))
  router.background(() => access.recheck_times().when_due(recheck))
}

fn mark_all_due(edit tx: Tx) {
  tx.execute(
    "update {access.procedures_to_recheck()} set recheck_at = now() where status = 'approved'"
  )
}

fn recheck(_: Text, edit tx: Tx, key: Str) {
  id = key.to_int() else panic("a procedure's id is an integer")
  procedures = access.procedures_to_recheck()
  tx.must_change("update {procedures} set recheck_at = null where id = {id}")

  // A planner may have edited or closed it since it was marked.
  is_open = tx.execute_and_count(
    "update {procedures} set rechecked_at = now() where id = {id} and status = 'approved'"
  ) == 1
  if is_open { judgements.flag_unless_compliant(edit tx, id) }
}
