// The route by which a planner submits a procedure, and its check of repeats.
//
// `router.change` would give a repeated idempotency key its first reply without calling the
// handler, and so could answer "approved" for a procedure that has since been edited. So this route
// is put together from the same parts, and looks at a repeat's reply before it's sent.
import error
import json { Json }
import server/db
import server/http { SignedIn }
import server/repeats
import server/verbs { Verbs }
import ./access { Planner }
import ./judgements { Judgement, Outcome }
import ./timing

pub fn add_routes(edit router: http.Router<Text>) {
  router.with(timing.slow_route, group => group.writes(route, answer_submission))
}

// These two say what `router.change` would learn from a handler's parameters.
data InPath { id: Int }

const route = http.plan<http.Writes, Text, SignedIn<Text>>(
  "POST /procedures/:id/submit",
  Planner.checks,
  http.taken_by<InPath>,
)

fn answer_submission(call: http.Call<SignedIn<Text>>) -> http.Response {
  response = verbs.change_once<http.Router<Text>, Planner, InPath, Judgement>(
    call,
    repeats.key_sent(call),
    :optional,
    (planner, tx) => judgements.submit(planner, edit tx, call.inputs<InPath>().id),
  )

  if response.is_repeat { check_still_stands(response) }
  response
}

// All that has to be read of a repeat's judgement.
data Repeated is Json { id: Int, outcome: Outcome }

// Fails with a 409 if the procedure has been edited, flagged, closed or judged again since.
fn check_still_stands(repeat: http.Response) {
  judged = json.decode<Repeated>(repeat.bytes() else panic("a judgement is JSON"))
  standing = db.one<Int>("""
    select id from {access.procedures()}
    where judgement_id = {judged.id} and status = {judged.outcome}
    """)
  if standing is none {
    fail error.conflict("the procedure no longer stands on that judgement", code: "superseded")
  }
}
