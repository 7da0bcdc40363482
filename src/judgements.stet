// Judging a procedure, and the permanent record of how it was judged.
import error
import format
import json { Json }
import sql { Row }
import server/db { Page, Tx }
import server/http { SignedIn }
import server/owned
import server/row
import server/row_ids { Id }
import server/verbs { Verbs }
import ./access { Judgements, Planner }
import ./procedures
import ./rule { Citation }
import ./timing
import ./verdict { Shortfall, Step, Undecided, Unsuited, Verdict }
import ./versions

pub fn add_routes(edit router: http.Router<Text>) {
  router.with(timing.slow_route, group => {
    group.read("GET /judgements/:id", show_judgement)  // The largest is over 70 MB of JSON.
  })

  router.query("GET /procedures/:id/judgements", list_judgements)
}

// Each is also the status that the procedure gets.
pub type Outcome = approved | returned | flagged
pub Outcome is Json
pub Outcome is Row

pub data Summary is Json, Row {
  id: Id<Judgements>,
  procedure_id: Int,
  outcome: Outcome,
  submitted_by: Text?,  // none for the nightly recheck
  judged_at: Moment,
}

// A Verdict as it's saved. It has a copy of each point, since the registry may change afterward.
pub data Findings {
  shortfalls: List<Shortfall>,
  undecided: List<Undecided>,
  unsuited: List<Unsuited>? = none,  // none, and not shown, if it's from before there were kinds
  steps: List<Step>,
  judged_by: List<Citation>,
}

pub Findings is Json { is_saved = true }

data Stored is Row { summary: Summary, findings: json.AsText<Findings> }
pub data Judgement is Json { summary: format.Flat<Summary>, findings: format.Flat<Findings> }

// These are the verdict on this procedure's steps, under the rules in force, as they were both read
// in this call. Nothing has been added to it or left out.
spec fn is_as_found(procedure_id: Int, findings: Findings) -> Bool {
  any steps_of(_, read_id) returned steps {
    read_id == procedure_id and any versions.rules_in_force(_) returned in_force {
      is_copy_of(findings, verdict.judge(steps, in_force))
    }
  }
}

spec fn is_copy_of(findings: Findings, judged: Verdict) -> Bool {
  identical(findings.shortfalls, judged.shortfalls)
    and identical(findings.undecided, judged.undecided)
    and findings.unsuited is some(unsuited)
    and identical(unsuited, judged.unsuited)
    and identical(findings.steps, judged.steps)
    and identical(findings.judged_by, judged.judged_by)
}

spec fn finds_nothing(findings: Findings) -> Bool {
  findings.shortfalls.is_empty()
    and findings.undecided.is_empty()
    and findings.unsuited is some(unsuited)
    and unsuited.is_empty()
}

pub fn submit(planner: Planner, edit tx: Tx, id: Int) -> Judgement {
  claim before steps_of(_, _) { procedures.lock_unless_closed(id: id) returned _ }
  claim before record(_, procedure_id, findings, outcome, submitted_by) {
    procedure_id == id
      and is_as_found(id, findings)
      and outcome != :flagged
      and submitted_by == some(planner.id)
  }

  claim if succeeds { last record returned saved and identical(result, saved) }

  if procedures.lock_unless_closed(planner, edit tx, id) == :approved {
    fail error.conflict("the procedure is approved already", code: "approved")
  }

  judged = judge_now(edit tx, id)
  outcome: Outcome = if judged.is_approval() { :approved } else { :returned }
  record(edit tx, id, findings_of(judged), outcome, submitted_by: copy planner.id)
}

// A flag is a new judgement, so the approval stays on record. Only a planner's submission lifts it.
pub fn flag_unless_compliant(edit tx: Tx, id: Int) {
  claim before record(_, procedure_id, findings, outcome, _) {
    procedure_id == id and is_as_found(id, findings) and outcome == :flagged
  }

  // It's only left alone if it would be approved now.
  claim if succeeds {
    record returned _ or any steps_of(_, read_id) returned steps {
      read_id == id and any versions.rules_in_force(_) returned in_force {
        verdict.judge(steps, in_force).is_approval()
      }
    }
  }

  judged = judge_now(edit tx, id)
  if not judged.is_approval() {
    _ = record(edit tx, id, findings_of(judged), :flagged, submitted_by: none)
    tx.log_after_commit("procedure {id} no longer complies, and is flagged")
  }
}

// Judges a procedure by the registry and the rules as this transaction sees them.
fn judge_now(edit tx: Tx, procedure_id: Int) -> Verdict {
  steps = steps_of(edit tx, procedure_id)
  in_force = versions.rules_in_force(edit tx)
  for rule in in_force {
    if rule.condition is none {
      tx.log_after_commit(
        "the condition of rule {rule.citation.id} can't be read, so nothing is approved"
      )
    }
  }

  verdict.judge(steps, in_force)
}

fn steps_of(edit tx: Tx, procedure_id: Int) -> List<Step> {
  tx.all<Step>("""
    select point.*, step.method
    from {access.steps()} join {access.points()} on point.id = step.point_id
    where step.procedure_id = {procedure_id} order by step.position
    """)
}

fn findings_of(take judged: Verdict) -> Findings {
  Findings {
    shortfalls: judged.shortfalls,
    undecided: judged.undecided,
    unsuited: judged.unsuited,
    steps: judged.steps,
    judged_by: judged.judged_by,
  }
}

// This is the only way that a procedure becomes approved.
fn record(
  edit tx: Tx,
  procedure_id: Int,
  take findings: Findings,
  outcome: Outcome,
  submitted_by: Text?,
) -> Judgement {
  proved require (outcome == :approved) == finds_nothing(findings)
  claim if succeeds { identical(result.findings.value, findings) }

  saved = json.AsText(findings)
  summary = row.required(tx.execute_one<Summary>("""
    insert into {access.judgements_to_record()} (procedure_id, outcome, submitted_by, findings)
    values ({procedure_id}, {outcome}, {submitted_by}, {saved})
    returning id, procedure_id, outcome, submitted_by, judged_at
    """))

  tx.must_change("""
    update {access.procedures_to_judge()} set status = {outcome}, judgement_id = {summary.id}
    where id = {procedure_id}
    """)

  Judgement { summary: format.Flat(summary), findings: format.Flat(saved.value) }
}

fn list_judgements(
  _: SignedIn<Text>,
  edit tx: Tx,
  id: Int,
  paging: owned.Wanted<100>,
) -> Page<Summary> {
  _ = error.found(tx.one<Int>("select id from {access.procedures()} where id = {id}"))
  tx.page<Summary>(access.judgements().where("procedure_id = {id}"), "id", paging.page())
}

fn show_judgement(_: SignedIn<Text>, id: Int) -> Judgement {
  stored = error.found(db.find<Stored>(access.judgements(), id))
  Judgement { summary: format.Flat(stored.summary), findings: format.Flat(stored.findings.value) }
}
