// Judges a procedure's steps by a set of rules.
import json { Json }
import sql { Row }
import server/row_ids { Id }
import ./access { Points, Rules }
import ./condition { Condition }
import ./method { Method }
import ./point { Attribute, Point }

// One version of one rule.
pub data Citation is Json { id: Id<Rules>, version: Int, name: Text }

pub data Rule { citation: Citation, condition: Condition, method: Method }
pub data Step is Json, Row { point: Point, method: Method }

// `rules` are the matching rules that ask for more than was chosen, and `required` is the most that
// any of them asks for.
pub data Shortfall is Json {
  point_id: Id<Points>,
  tag: Text,
  chosen: Method,
  required: Method,
  rules: List<Citation>,
}

// `missing` are the attributes that these rules name and the point lacks.
pub data Undecided is Json {
  point_id: Id<Points>,
  tag: Text,
  missing: List<Attribute>,
  rules: List<Citation>,
}

// Only `judge` makes one. `judged_by` has every rule, since an approval also rests on those that
// didn't match.
pub type Verdict {
  pub readonly steps: List<Step>,
  pub readonly judged_by: List<Citation>,
  pub readonly shortfalls: List<Shortfall>,
  pub readonly undecided: List<Undecided>,
}

pub fn Verdict.is_approval(self) -> Bool { @shortfalls.is_empty() and @undecided.is_empty() }

spec fn falls_short(step: Step, rule: Rule) -> Bool {
  rule.condition.matches(step.point) == some(true) and step.method.rank() < rule.method.rank()
}

spec fn cannot_decide(step: Step, rule: Rule) -> Bool { rule.condition.matches(step.point) is none }

pub fn judge(steps: [Step], rules: [Rule]) -> Verdict {
  claim result.is_approval() == every step in steps {
    every rule in rules {
      not falls_short(step, rule) and not cannot_decide(step, rule)
    }
  }

  // Whatever stands in the way is named, by its point and its rule.
  claim every step in steps {
    every rule in rules {
      if falls_short(step, rule) {
        any found in result.shortfalls {
          found.point_id == step.point.id and found.rules.has(rule.citation)
        }
      }
    }
  }

  claim every step in steps {
    every rule in rules {
      if cannot_decide(step, rule) {
        any found in result.undecided {
          found.point_id == step.point.id and found.rules.has(rule.citation)
        }
      }
    }
  }

  claim result.steps == steps and result.judged_by == citations(rules)

  Verdict {
    steps: copy steps,
    judged_by: citations(rules),
    shortfalls: steps.filter_map(step => shortfall_at(step, rules)),
    undecided: steps.filter_map(step => undecided_at(step, rules)),
  }
}

fn shortfall_at(step: Step, rules: [Rule]) -> Shortfall? {
  claim (result is none) == every rule in rules { not falls_short(step, rule) }
  claim if result is some(found) {
    found.point_id == step.point.id and every rule in rules {
      if falls_short(step, rule) { found.rules.has(rule.citation) }
    }
  }

  // A planner who does what's demanded meets every matching rule, and isn't asked for more than
  // one of them requires.
  claim if result is some(found) {
    every rule in rules {
      not falls_short(Step { ..step, method: found.required }, rule)
    }
  }

  claim if result is some(found) {
    any rule in rules { falls_short(step, rule) and rule.method == found.required }
  }

  unmet = rules.filter(rule => {
    rule.method.rank() > step.method.rank() and rule.condition.matches(step.point) == true
  })

  strictest = try unmet.max_by(rule => rule.method.rank())
  Shortfall {
    point_id: step.point.id,
    tag: step.point.tag,
    chosen: step.method,
    required: strictest.method,
    rules: citations(unmet),
  }
}

fn undecided_at(step: Step, rules: [Rule]) -> Undecided? {
  claim (result is none) == every rule in rules { not cannot_decide(step, rule) }
  claim if result is some(found) {
    found.point_id == step.point.id and every rule in rules {
      if cannot_decide(step, rule) { found.rules.has(rule.citation) }
    }
  }

  open = rules.filter(rule => rule.condition.matches(step.point) is none)
  if open.is_empty() { return none }
  missing = Attribute.all.filter(attribute => {
    step.point.value_of(attribute) is none and open.any(rule => rule.condition.names(attribute))
  })

  Undecided { point_id: step.point.id, tag: step.point.tag, missing, rules: citations(open) }
}

fn citations(rules: [Rule]) -> List<Citation> { rules.map(rule => copy rule.citation) }

// A lenient rule can't cancel a strict one. Whatever is refused stays refused, when more rules are
// saved, when they come in another order, or when other points are listed beside it.
pub proof fn more_never_excuses(
  steps: [Step],
  rules: [Rule],
  more_steps: [Step],
  more_rules: [Rule],
) {
  require every step in steps {
    any other in more_steps { identical(step, other) }
  }

  require every rule in rules {
    any other in more_rules { identical(rule, other) }
  }

  claim if not judge(steps, rules).is_approval() { not judge(more_steps, more_rules).is_approval() }
}
