// Judges a procedure's steps by a set of rules.
import json { Json }
import sql { Row }
import server/row_ids { Id }
import ./access { Points }
import ./method { Method }
import ./point { Attribute, Point }
import ./rule { Citation, Rule }

pub data Step is Json, Row { point: Point, method: Method }

// `rules` are the matching rules that ask for more than was chosen, and `required` is the most that
// any of them asks for.
pub data Shortfall is Json {
  point_id: Id<Points>,
  tag: Text,
  chosen: Method,
  required: Method,
  rules: List<Citation>,
}

// `missing` are the attributes that the point lacks, of its energy and those that these rules name.
pub data Undecided is Json {
  point_id: Id<Points>,
  tag: Text,
  missing: List<Attribute>,
  rules: List<Citation>,
}

pub type Reason = energy_unknown | mixed_energy | wrong_kind
pub Reason is Json

// A step that can't isolate its point, whatever the rules say.
pub data Unsuited is Json { point_id: Id<Points>, tag: Text, chosen: Method, reason: Reason }

// Only `judge` makes one. `judged_by` has every rule, since an approval also rests on those that
// didn't match.
pub type Verdict {
  pub readonly steps: List<Step>,
  pub readonly judged_by: List<Citation>,
  pub readonly shortfalls: List<Shortfall>,
  pub readonly undecided: List<Undecided>,
  pub readonly unsuited: List<Unsuited>,
}

pub fn Verdict.is_approval(self) -> Bool {
  @shortfalls.is_empty() and @undecided.is_empty() and @unsuited.is_empty()
}

spec fn applies(reason: Reason, step: Step) -> Bool {
  match reason {
    :energy_unknown => step.point.energy is none
    :mixed_energy =>
      step.point.energy != some(:electrical) and step.point.voltage_v is some(volts) and volts > 0
    :wrong_kind => step.point.kind() != some(step.method.kind())
  }
}

spec fn is_suited(step: Step) -> Bool {
  not applies(:energy_unknown, step)
    and not applies(:mixed_energy, step)
    and not applies(:wrong_kind, step)
}

// All that an unsuited entry says is so, and its reason is the first that applies.
spec fn is_truly_unsuited(found: Unsuited, step: Step) -> Bool {
  found.point_id == step.point.id
    and found.tag == step.point.tag
    and found.chosen == step.method
    and applies(found.reason, step)
    and (found.reason == :energy_unknown or not applies(:energy_unknown, step))
    and (found.reason != :wrong_kind or not applies(:mixed_energy, step))
}

pub spec fn covers(rule: Rule, point: Point) -> Bool {
  point.kind() == some(rule.method.kind())
    and rule.condition is some(wording)
    and wording.matches(point.values()) == some(true)
}

spec fn falls_short(step: Step, rule: Rule) -> Bool {
  covers(rule, step.point) and step.method.is_weaker_than(rule.method)
}

pub spec fn cannot_decide(point: Point, rule: Rule) -> Bool {
  wording = rule.condition else return true
  answer = wording.matches(point.values())
  kind = point.kind() else return answer != some(false)
  if kind == rule.method.kind() {
    answer is none
  } else {
    rule.kind == :any and answer != some(false)
  }
}

// Every rule needs a point's energy, since that gives its kind.
spec fn asks_about(rule: Rule, attribute: Attribute) -> Bool {
  attribute == :energy or (rule.condition is some(wording) and wording.attributes.has(attribute))
}

// A planner who does what's demanded meets every matching rule, and isn't asked for more than one
// of them requires.
spec fn is_strictest(required: Method, step: Step, rules: [Rule]) -> Bool {
  (every rule in rules { not falls_short(Step { ..step, method: required }, rule) })
    and any rule in rules { falls_short(step, rule) and rule.method == required }
}

// All that a shortfall says is so.
spec fn is_true_shortfall(found: Shortfall, step: Step, rules: [Rule]) -> Bool {
  found.point_id == step.point.id
    and found.tag == step.point.tag
    and found.chosen == step.method
    and is_strictest(found.required, step, rules)
    and every cited in found.rules {
      any rule in rules { rule.citation == cited and falls_short(step, rule) }
    }
}

// All that an undecided entry says is so, and it leaves out no attribute that has to be found.
spec fn is_truly_undecided(found: Undecided, step: Step, rules: [Rule]) -> Bool {
  found.point_id == step.point.id
    and found.tag == step.point.tag
    and not found.rules.is_empty()
    and (every cited in found.rules {
      any rule in rules { rule.citation == cited and cannot_decide(step.point, rule) }
    })
    and every attribute: Attribute {
      found.missing.has(attribute)
        == (step.point.lacks(attribute) and any rule in rules {
          cannot_decide(step.point, rule) and asks_about(rule, attribute)
        })
    }
}

pub fn judge(steps: [Step], rules: [Rule]) -> Verdict {
  claim result.is_approval() == every step in steps {
    is_suited(step) and every rule in rules {
      not falls_short(step, rule) and not cannot_decide(step.point, rule)
    }
  }

  // Whatever stands in the way is named, by its point and its rule.
  claim every step in steps {
    every rule in rules {
      if falls_short(step, rule) {
        any found in result.shortfalls {
          found.point_id == step.point.id and found.rules.has(rule.citation)
        }
      }
    }
  }

  claim every step in steps {
    every rule in rules {
      if cannot_decide(step.point, rule) {
        any found in result.undecided {
          found.point_id == step.point.id and found.rules.has(rule.citation)
        }
      }
    }
  }

  claim every step in steps {
    is_suited(step) or any found in result.unsuited { is_truly_unsuited(found, step) }
  }

  // And nothing else is.
  claim every found in result.shortfalls {
    any step in steps { is_true_shortfall(found, step, rules) }
  }

  claim every found in result.undecided {
    any step in steps { is_truly_undecided(found, step, rules) }
  }

  claim every found in result.unsuited {
    any step in steps { is_truly_unsuited(found, step) }
  }

  claim result.steps == steps and result.judged_by.size == rules.size
  claim every at, rule in rules { result.judged_by[at] == rule.citation }

  var shortfalls = List<Shortfall>(), undecided = List<Undecided>()
  for at, step in steps {
    invariant (shortfalls.is_empty() and undecided.is_empty()) == every seen in steps[..at] {
      every rule in rules {
        not falls_short(seen, rule) and not cannot_decide(seen.point, rule)
      }
    }

    objections = examine(step, rules)
    if objections.shortfall is some(found) { shortfalls.push(found) }
    if objections.undecided is some(found) { undecided.push(found) }
  }

  judged_by = rules.map(rule => copy rule.citation)
  unsuited = steps.filter_map(step => as_unsuited(step))
  Verdict { steps: copy steps, judged_by, shortfalls, undecided, unsuited }
}

// Returns why no method at all suits the point. A motor valve has to be entered as two points.
pub fn why_nothing_suits(point: Point) -> Reason? {
  kind = point.kind() else return :energy_unknown
  if kind != :electrical and point.voltage_v is some(volts) and volts > 0 {
    :mixed_energy
  } else {
    none
  }
}

fn as_unsuited(step: Step) -> Unsuited? {
  reason = why_nothing_suits(step.point) else {
    if step.point.kind() == some(step.method.kind()) { return none }
    Reason.wrong_kind
  }

  Unsuited { point_id: step.point.id, tag: step.point.tag, chosen: step.method, reason }
}

// What the rules have against one step.
data Objections { shortfall: Shortfall?, undecided: Undecided? }

fn examine(step: Step, rules: [Rule]) -> Objections {
  claim (result.shortfall is none) == every rule in rules { not falls_short(step, rule) }
  claim if result.shortfall is some(found) {
    found.point_id == step.point.id and every rule in rules {
      if falls_short(step, rule) { found.rules.has(rule.citation) }
    }
  }

  claim if result.shortfall is some(found) { is_true_shortfall(found, step, rules) }
  claim (result.undecided is none) == every rule in rules { not cannot_decide(step.point, rule) }
  claim if result.undecided is some(found) {
    found.point_id == step.point.id and every rule in rules {
      if cannot_decide(step.point, rule) { found.rules.has(rule.citation) }
    }
  }

  claim if result.undecided is some(found) { is_truly_undecided(found, step, rules) }

  (kind, values) = (step.point.kind(), step.point.values())
  var required = step.method, unmet = List<Citation>()
  var needed = List<Attribute>(), undecided = List<Citation>()
  for at, rule in rules {
    invariant if unmet.is_empty() {
      required == step.method
    } else {
      any seen in rules[..at] { falls_short(step, seen) and seen.method == required }
    }

    invariant every seen in rules[..at] {
      if falls_short(step, seen) {
        unmet.has(seen.citation) and not required.is_weaker_than(seen.method)
      }
    }

    invariant required == step.method or step.method.is_weaker_than(required)
    invariant every cited in unmet {
      any seen in rules[..at] { seen.citation == cited and falls_short(step, seen) }
    }

    invariant every seen in rules[..at] {
      if cannot_decide(step.point, seen) { undecided.has(seen.citation) }
    }

    invariant every cited in undecided {
      any seen in rules[..at] { seen.citation == cited and cannot_decide(step.point, seen) }
    }

    invariant every attribute: Attribute {
      needed.has(attribute) == any seen in rules[..at] {
        cannot_decide(step.point, seen) and asks_about(seen, attribute)
      }
    }

    match rule.matches(kind, values) {
      some(true) if step.method.is_weaker_than(rule.method) => {
        unmet.push(rule.citation)
        if required.is_weaker_than(rule.method) { required = rule.method }
      }
      some(_) => {}
      none => {
        undecided.push(rule.citation)
        add_attributes(edit needed, rule)
      }
    }
  }

  (point_id, tag) = (step.point.id, step.point.tag)
  missing = needed.filter(attribute => not values.has(attribute.name))
  Objections {
    shortfall: if unmet.is_empty() {
      none
    } else {
      Shortfall { point_id, tag, chosen: step.method, required, rules: unmet }
    },
    undecided: if undecided.is_empty() {
      none
    } else {
      Undecided { point_id, tag, missing, rules: undecided }
    },
  }
}

pub fn add_attributes(edit needed: List<Attribute>, rule: Rule) {
  claim every attribute: Attribute {
    needed.has(attribute) == ((old needed).has(attribute) or asks_about(rule, attribute))
  }

  needed.push_unique(:energy)
  wording = rule.condition else return
  for attribute in wording.attributes { needed.push_unique(attribute) }
}

// A lenient rule can't cancel a strict one. Whatever is refused stays refused, when more rules are
// saved, when they come in another order, or when other points are listed beside it.
pub proof fn more_never_excuses(
  steps: [Step],
  rules: [Rule],
  more_steps: [Step],
  more_rules: [Rule],
) {
  require every step in steps {
    any other in more_steps { identical(step, other) }
  }

  require every rule in rules {
    any other in more_rules { identical(rule, other) }
  }

  claim if not judge(steps, rules).is_approval() { not judge(more_steps, more_rules).is_approval() }
}

// A crew is never sent to a breaker with a valve's method or the other way round, nor to a valve
// that has a voltage. Nor does a rule of the point's kind, or one of the kind `any`, go
// unmet where its condition is true.
pub proof fn approval_isolates(steps: [Step], rules: [Rule]) {
  require judge(steps, rules).is_approval()

  claim every step in steps {
    step.point.energy is some(energy)
      and (energy == :electrical)
        == (step.method is :switch_locked_off | :fuses_removed | :racked_out
          | :racked_out_and_grounded)
      and (energy == :electrical or (step.point.voltage_v else 0) == 0)
  }

  claim every step in steps {
    every rule in rules {
      if (rule.kind == :any or rule.method.kind() == step.method.kind())
          and rule.condition is some(wording)
          and wording.matches(step.point.values()) != some(false) {
        rule.method == step.method or rule.method.is_weaker_than(step.method)
      }
    }
  }
}
