// Tells a planner which methods a point may have, before they submit anything.
import error
import format
import json { Json }
import server/db { Tx }
import server/http { SignedIn }
import server/verbs { Verbs }
import ./access
import ./method { Kind, Method }
import ./point { Attribute, Point }
import ./rule { Citation, Rule }
import ./timing
import ./verdict { Reason, Step }
import ./versions

pub fn add_routes(edit router: http.Router<Text>) {
  // This reads and tests every rule, as a submission does.
  router.with(http.Options { cpu: timing.max_judging_time }, group => {
    group.query("GET /points/:id/methods", show_choices)
  })
}

data Demand is Json { citation: format.Flat<Citation>, method: Method }

// `rules` are those that match, and `reason` says why no method suits the point, whatever they say.
data Choices {
  kind: Kind?,
  allowed: List<Method>,
  reason: Reason?,
  rules: List<Demand>,
  undecided: List<Demand>,
  missing: List<Attribute>,
}

Choices is Json { writes_null = true }

fn show_choices(_: SignedIn<Text>, edit tx: Tx, id: Int) -> Choices {
  point = error.found(tx.find<Point>(access.points(), id))
  choices_for(point, versions.rules_in_force(edit tx))
}

// This tests each rule once, where judging each method in turn would test it eight times.
fn choices_for(point: Point, in_force: [Rule]) -> Choices {
  claim every method: Method {
    result.allowed.has(method) == verdict.judge([Step { point, method }], in_force).is_approval()
  }

  (kind, values) = (point.kind(), point.values())
  var matching = List<Demand>(), undecided = List<Demand>(), needed = List<Attribute>()
  for at, rule in in_force {
    invariant undecided.is_empty()
      == every seen in in_force[..at] { not verdict.cannot_decide(point, seen) }
    invariant every method: Method {
      (any demand in matching { method.is_weaker_than(demand.method) })
        == any seen in in_force[..at] {
          verdict.covers(seen, point) and method.is_weaker_than(seen.method)
        }
    }

    demand = Demand { citation: format.Flat(copy rule.citation), method: rule.method }
    match rule.matches(kind, values) {
      some(true) => matching.push(demand)
      some(false) => {}
      none => {
        undecided.push(demand)
        verdict.add_attributes(edit needed, rule)
      }
    }
  }

  reason = verdict.why_nothing_suits(point)
  allowed = Method.all.filter(method => {
    reason is none
      and undecided.is_empty()
      and kind == some(method.kind())
      and not matching.any(demand => method.is_weaker_than(demand.method))
  })

  missing = needed.filter(attribute => not values.has(attribute.name))
  Choices { kind, allowed, reason, rules: matching, undecided, missing }
}
