// Judges every approved procedure again each night, since its rules or its points may have changed.
// Each has a transaction of its own, so one that fails is tried again and holds up no others.
import sql { Row }
import tasks
import zone { Zone }
import server/db { Tx }
import server/http
import server/jobs
import server/jobs_sql
import ./access
import ./judgements
import ./timing

// If the server is down at this hour, the recheck begins when it next starts.
const hour = 2

pub fn add_jobs(edit router: http.Router<Text>, plant_zone: Zone) {
  router.background(() => jobs_sql.daily("nightly recheck", plant_zone, mark_all_due, hour))
  router.background(recheck_when_due)
}

fn mark_all_due(edit tx: Tx) {
  tx.execute(
    "update {access.procedures_to_recheck()} set recheck_at = now() where status = 'approved'"
  )
}

data Due is Row { id: Int }

// This is `run_due` because `when_due` can't be given as much CPU time as a submission gets. All of
// the work is in its first step, which is a transaction, so there's no call and nothing to save.
fn recheck_when_due() {
  jobs_sql.run_due(
    "recheck",
    access.procedures_to_recheck,
    "recheck_at",
    once_per: "id",
    recheck,
    _ => (),
    (_, _, _) => (),
    jobs.Options {
      limits: tasks.Limits { cpu: :total(timing.max_judging_time) },
      max_concurrent: 1,  // Judging holds the core, so a second transaction would only sit idle.
      waits: jobs.doubling(1s, 1m),
    },
  )
}

// Returns none, which tells `run_due` that the row has been dealt with.
fn recheck(edit tx: Tx, due: Due, _was_cut_short: Bool) -> ()? {
  (procedures, id) = (access.procedures_to_recheck(), due.id)
  tx.must_change("update {procedures} set recheck_at = null where id = {id}")

  // A planner may have edited or closed it since it was marked.
  is_approved = tx.execute_and_count(
    "update {procedures} set rechecked_at = now() where id = {id} and status = 'approved'"
  ) == 1
  if is_approved { judgements.flag_unless_compliant(edit tx, id) }
  none
}
