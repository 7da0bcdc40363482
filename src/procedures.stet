// The routes by which planners write procedures, and close them once the work is done.
import error
import format
import json { Json }
import sql { Row }
import server/db { Page, Tx }
import server/http { Created, SignedIn }
import server/owned
import server/row
import server/row_ids { Id }
import server/verbs { Verbs }
import ./access { Planner, Points, Procedures }
import ./method { Method }

pub fn add_routes(edit router: http.Router<Text>) {
  router.read("GET /procedures", list_procedures)
  router.query("GET /procedures/:id", show_procedure)
  router.change("POST /procedures", add_procedure)
  router.change("PUT /procedures/:id", replace_procedure)
  router.change("POST /procedures/:id/close", close_procedure)
}

pub type Status = draft | returned | approved | flagged | closed
pub Status is Json
pub Status is Row
pub Status is http.Query

data Procedure is Json, Row {
  id: Id<Procedures>,
  title: Text,
  status: Status,
  written_by: Text,
  judgement_id: Int?,  // the latest judgement of these steps
  rechecked_at: Moment?,
}

data ListedStep is Json, Row { point_id: Id<Points>, tag: Text, method: Method }
data WithSteps is Json { procedure: format.Flat<Procedure>, steps: List<ListedStep> }

data Search is http.Query { status: Status? = none }

fn list_procedures(
  _: SignedIn<Text>,
  search: Search,
  paging: owned.Wanted<100>,
) -> Page<Procedure> {
  var rows = access.procedures()
  if search.status is some(status) { rows = rows.where("status = {status}") }
  db.page<Procedure>(rows, "id", paging.page())
}

fn show_procedure(_: SignedIn<Text>, edit tx: Tx, id: Int) -> WithSteps { with_steps(edit tx, id) }

fn with_steps(edit tx: Tx, id: Int) -> WithSteps {
  procedure = error.found(tx.find<Procedure>(access.procedures(), id))
  steps = if procedure.status == :approved {
    steps_as_judged(edit tx, procedure)
  } else {
    steps_as_registered(edit tx, id)
  }

  WithSteps { procedure: format.Flat(procedure), steps }
}

// A crew locks the tags that are shown, so an approval's come from its judgement. The registry's
// can differ, since an earlier build let any tag change.
fn steps_as_judged(edit tx: Tx, procedure: Procedure) -> List<ListedStep> {
  tx.all<ListedStep>("""
    select (step -> 'point' ->> 'id')::bigint as point_id, step -> 'point' ->> 'tag' as tag,
      step ->> 'method' as method
    from {access.judgements()},
      jsonb_array_elements(judgement.findings -> 'steps') with ordinality judged (step, position)
    where judgement.id = {procedure.judgement_id} order by position
    """)
}

fn steps_as_registered(edit tx: Tx, id: Int) -> List<ListedStep> {
  tx.all<ListedStep>("""
    select step.point_id, point.tag, step.method
    from {access.steps()} join {access.points()} on point.id = step.point_id
    where step.procedure_id = {id} order by step.position
    """)
}

type Title = Text where 1 <= it.char_count() <= 200
data PlannedStep is Json { point_id: Int, method: Method }

// An empty procedure would be approved with nothing isolated.
type PlannedSteps = List<PlannedStep> where 1 <= it.size <= 200, "must have 1 to 200 steps"

data Plan is Json { title: Title, steps: PlannedSteps }

fn add_procedure(planner: Planner, edit tx: Tx, plan: Plan) -> Created<WithSteps> {
  id = row.required(tx.execute_one<Int>("""
    insert into {access.procedures_to_write(planner)} (title, status, written_by)
    values ({plan.title}, 'draft', {planner.id}) returning id
    """))

  add_steps(planner, edit tx, id, plan.steps)
  Created(with_steps(edit tx, id))
}

// An approval was for the steps as they were, so this makes the procedure a draft again.
fn replace_procedure(planner: Planner, edit tx: Tx, id: Int, plan: Plan) -> WithSteps {
  _ = lock_unless_closed(planner, edit tx, id)
  tx.must_change("""
    update {access.procedures_to_write(planner)}
    set title = {plan.title}, status = 'draft', judgement_id = null, rechecked_at = null,
      written_by = {planner.id}
    where id = {id}
    """)

  tx.execute("delete from {access.steps_to_write(planner)} where procedure_id = {id}")
  add_steps(planner, edit tx, id, plan.steps)
  with_steps(edit tx, id)
}

fn close_procedure(planner: Planner, edit tx: Tx, id: Int) -> WithSteps {
  _ = lock_unless_closed(planner, edit tx, id)
  tx.must_change(
    "update {access.procedures_to_write(planner)} set status = 'closed' where id = {id}"
  )
  with_steps(edit tx, id)
}

// Returns the procedure's status, which can't change until the transaction ends.
pub fn lock_unless_closed(planner: Planner, edit tx: Tx, id: Int) -> Status {
  procedure = error.found(tx.find_for_update<Procedure>(access.procedures_to_write(planner), id))
  if procedure.status == :closed {
    fail error.conflict("the procedure is closed", code: "closed")
  }

  procedure.status
}

data StepRow is Row { procedure_id: Int, position: Int, point_id: Int, method: Method }

fn add_steps(planner: Planner, edit tx: Tx, procedure_id: Int, steps: [PlannedStep]) {
  ids = steps.map(step => step.point_id)
  known = Set.of(tx.all<Int>("select id from {access.points()} where id = any({ids})"))
  var rows = List<StepRow>()
  for position, step in steps {
    id = step.point_id
    error.check(known.has(id), "point {id} isn't in the registry", code: "unknown_point")
    error.check(not ids[..position].has(id), "point {id} is listed twice", code: "repeated_point")
    rows.push(StepRow { procedure_id, position, point_id: id, method: step.method })
  }

  _ = tx.insert_all(access.steps_to_write(planner), rows)
}
