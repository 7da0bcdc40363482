import ./condition
import ./point { Energy, Volts }
import ./rule { RuleKind }

fn rule(id: Int, text: Str, method: Method) -> Rule {
  kind = RuleKind.for_method(method)
  Rule { citation: cite(id), condition: condition.parse(text), method, kind }
}

fn cite(id: Int) -> Citation { Citation { id: Id(id), version: 1, name: "Rule {id}" } }

fn plant_rules() -> List<Rule> {
  [
    rule(1, `energy = "hydraulic"`, :double_block),
    rule(2, `energy = "hydraulic" and pressure_psi > 3000`, :double_block_and_bleed),
    rule(3, "true", :single_valve),
  ]
}

fn line() -> Point {
  Point { id: Id(1), tag: "HV-101", energy: :hydraulic, pressure_psi: 3500 }
}

test "the strictest matching rule is demanded" {
  verdict = judge([Step { point: line(), method: :single_valve }], plant_rules())
  expect not verdict.is_approval() and verdict.undecided.is_empty()
  expect verdict.shortfalls == [
    Shortfall {
      point_id: Id(1),
      tag: "HV-101",
      chosen: :single_valve,
      required: :double_block_and_bleed,
      rules: [cite(1), cite(2)],
    },
  ]
}

test "a method at or above the strictest is approved, and cites every rule" {
  method = each(Method.all)
  verdict = judge([Step { point: line(), method }], plant_rules())
  expect verdict.is_approval()
    == (method is :double_block_and_bleed | :double_block_and_bleed_spool_removed)
  expect verdict.judged_by == [cite(1), cite(2), cite(3)]
}

test "even the strictest method isn't approved while a rule is undecided" {
  step = Step {
    point: Point { ..line(), pressure_psi: none },
    method: :double_block_and_bleed_spool_removed,
  }

  verdict = judge([step], plant_rules())
  expect not verdict.is_approval() and verdict.shortfalls.is_empty()
  expect verdict.undecided
    == [Undecided { point_id: Id(1), tag: "HV-101", missing: [:pressure_psi], rules: [cite(2)] }]
}

test "a point that no rule matches may have any method of its kind" {
  method = each(Method.all)
  panel = Step { point: Point { id: Id(2), tag: "MCC-4", energy: :electrical }, method }
  suits = method is :switch_locked_off | :fuses_removed | :racked_out | :racked_out_and_grounded
  expect judge([panel], plant_rules()[..2]).is_approval() == suits
  expect judge([panel], []).is_approval() == suits
  expect judge([Step { point: line(), method }], []).is_approval() == not suits
}

fn reason_for(energy: Energy?, voltage_v: Volts?, method: Method) -> Reason? {
  verdict = judge([Step { point: Point { ..line(), energy, voltage_v }, method }], [])
  expect verdict.is_approval() == verdict.unsuited.is_empty()
  verdict.unsuited.first()?.reason
}

test "an unsuited step has the first reason that applies" {
  for method in Method.all {
    expect reason_for(none, none, method) == :energy_unknown
    expect reason_for(none, 480, method) == :energy_unknown
    expect reason_for(:other, 0.01, method) == :mixed_energy
  }

  expect reason_for(:other, 0, :racked_out) == :wrong_kind
  expect reason_for(:electrical, 0, :double_block) == :wrong_kind
  expect reason_for(:other, 0, :double_block) is none
  expect reason_for(:electrical, 480, :racked_out) is none
}

test "a point with mixed energy can fall short too, but not by a method of the wrong kind" {
  point = Point { ..line(), voltage_v: 24 }
  for method in Method.all {
    verdict = judge([Step { point, method }], plant_rules())
    expect verdict.unsuited
      == [Unsuited { point_id: Id(1), tag: "HV-101", chosen: method, reason: :mixed_energy }]
    expect verdict.shortfalls.is_empty() == (method is not :single_valve | :double_block)
  }
}

const conditions: [Str] = [
  `energy = "hydraulic" and pressure_psi > 3000`,
  `not (energy = "hydraulic" or voltage_v <= 50)`,
  `temperature_f > 140 or medium != "water"`,
  `area not in ("yard") and not medium contains "oil"`,
]

// A valve needs no voltage, so it's only known to have mixed energy while it has one (NOTES.md).
test "forgetting an attribute never gets a point approved, unless it's a mixed point's voltage" (
  full: Point,
  method: Method,
  required: Method,
) {
  for text in conditions {
    rules = [rule(1, text, required)]
    before = judge([Step { point: full, method }], rules)
    if before.is_approval() { continue }
    is_only_mixed = before.unsuited.any(found => found.reason == :mixed_energy)
      and before.shortfalls.is_empty()
      and before.undecided.is_empty()
    for point in [
      Point { ..full, energy: none },
      Point { ..full, pressure_psi: none },
      Point { ..full, voltage_v: none },
      Point { ..full, temperature_f: none },
      Point { ..full, medium: none },
      Point { ..full, area: none },
    ] {
      if is_only_mixed and point.voltage_v is none { continue }
      expect not judge([Step { point, method }], rules).is_approval()
    }
  }
}

test "a rule is undecided only for an attribute that's named as missing" (point: Point) {
  rules = conditions.map(text => rule(1, text, :single_valve))
  for found in judge([Step { point, method: :single_valve }], rules).undecided {
    expect not found.missing.is_empty()
  }
}

test "a rule that can't be read is undecided for every kind of point" {
  unreadable = Rule { ..rule(1, "true", each(:double_block, :racked_out)), condition: none }
  energies: List<Energy?> = [none, :electrical, :thermal]
  for energy in energies {
    step = Step { point: Point { ..line(), energy }, method: :racked_out }
    missing: List<Attribute> = if energy is none { [:energy] } else { [] }
    expect judge([step], [unreadable]).undecided
      == [Undecided { point_id: Id(1), tag: "HV-101", missing, rules: [cite(1)] }]
  }
}
