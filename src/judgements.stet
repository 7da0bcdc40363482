// Submitting a procedure, and the permanent record of how it was judged.
import error
import format
import json { Json }
import sql { Row }
import server/db { Page, Tx }
import server/http { SignedIn }
import server/owned
import server/row
import server/row_ids { Id }
import server/verbs { Verbs }
import ./access { Judgements, Planner }
import ./procedures
import ./rules
import ./verdict { Citation, Shortfall, Step, Undecided, Verdict }

// A transaction can't pause for other tasks. Ordinary rules take milliseconds, but the largest
// procedure takes several seconds under the slowest rules that can be saved.
pub const max_judging_time = 30s

pub fn add_routes(edit router: http.Router<Text>) {
  router.with(http.Options { cpu: max_judging_time, time_limit: 60s }, group => {
    group.change("POST /procedures/:id/submit", submit)
  })

  router.query("GET /procedures/:id/judgements", list_judgements)
  router.read("GET /judgements/:id", show_judgement)
}

// Each is also the status that the procedure gets.
type Outcome = approved | returned | flagged
Outcome is Json
Outcome is Row

data Summary is Json, Row {
  id: Id<Judgements>,
  procedure_id: Int,
  outcome: Outcome,
  submitted_by: Text?,  // none for the nightly recheck
  judged_at: Moment,
}

// A Verdict as it's saved. It has a copy of each point, since the registry may change afterward.
data Findings {
  shortfalls: List<Shortfall>,
  undecided: List<Undecided>,
  steps: List<Step>,
  judged_by: List<Citation>,
}

Findings is Json { is_saved = true }

data Stored is Row { summary: Summary, findings: json.AsText<Findings> }
data Judgement is Json { summary: format.Flat<Summary>, findings: format.Flat<Findings> }

fn submit(planner: Planner, edit tx: Tx, id: Int) -> Judgement {
  if procedures.lock_unless_closed(planner, edit tx, id) == :approved {
    fail error.conflict("the procedure is approved already", code: "approved")
  }

  judged = judge_now(edit tx, id)
  outcome: Outcome = if judged.is_approval() { :approved } else { :returned }
  record(edit tx, id, judged, outcome, submitted_by: copy planner.id)
}

// A flag is a new judgement, so the approval stays on record. Only a planner's submission lifts it.
pub fn flag_unless_compliant(edit tx: Tx, procedure_id: Int) {
  claim before record(_, _, _, outcome, _) { outcome == :flagged }

  judged = judge_now(edit tx, procedure_id)
  if not judged.is_approval() {
    _ = record(edit tx, procedure_id, judged, :flagged, submitted_by: none)
    tx.log_after_commit("procedure {procedure_id} no longer complies, and is flagged")
  }
}

// Judges a procedure by the registry and the rules as this transaction sees them.
fn judge_now(edit tx: Tx, procedure_id: Int) -> Verdict {
  steps = tx.all<Step>("""
    select point.*, step.method
    from {access.steps()} join {access.points()} on point.id = step.point_id
    where step.procedure_id = {procedure_id} order by step.position
    """)

  verdict.judge(steps, rules.in_force(edit tx))
}

// This is the only way that a procedure becomes approved.
fn record(
  edit tx: Tx,
  procedure_id: Int,
  judged: Verdict,
  outcome: Outcome,
  submitted_by: Text?,
) -> Judgement {
  proved require (outcome == :approved) == judged.is_approval()

  findings = json.AsText(Findings {
    shortfalls: judged.shortfalls,
    undecided: judged.undecided,
    steps: judged.steps,
    judged_by: judged.judged_by,
  })

  summary = row.required(tx.execute_one<Summary>("""
    insert into {access.judgements_to_record()} (procedure_id, outcome, submitted_by, findings)
    values ({procedure_id}, {outcome}, {submitted_by}, {findings})
    returning id, procedure_id, outcome, submitted_by, judged_at
    """))

  tx.must_change("""
    update {access.procedures_to_judge()} set status = {outcome}, judgement_id = {summary.id}
    where id = {procedure_id}
    """)

  Judgement { summary: format.Flat(summary), findings: format.Flat(findings.value) }
}

fn list_judgements(
  _: SignedIn<Text>,
  edit tx: Tx,
  id: Int,
  paging: owned.Wanted<100>,
) -> Page<Summary> {
  _ = error.found(tx.one<Int>("select id from {access.procedures()} where id = {id}"))
  tx.page<Summary>(access.judgements().where("procedure_id = {id}"), "id", paging.page())
}

fn show_judgement(_: SignedIn<Text>, id: Int) -> Judgement {
  stored = error.found(db.find<Stored>(access.judgements(), id))
  Judgement { summary: format.Flat(stored.summary), findings: format.Flat(stored.findings.value) }
}
