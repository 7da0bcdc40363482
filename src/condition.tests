import json
import random
import server/row_ids { Id }
import ./plain { Clause, Facts }
import ./point { Point }

fn pump() -> Point {
  Point {
    id: Id(1),
    tag: "HV-101",
    energy: :hydraulic,
    pressure_psi: 3000,
    voltage_v: 24,
    temperature_f: -40,
    medium: "mineral oil",
    area: "unité 4",
  }
}

fn of_pump(text: Str) -> Bool? { parse(text).matches(pump().values()) }

test "each attribute is compared exactly" {
  expect of_pump(`energy = "hydraulic" and pressure_psi >= 3000`) == true
  expect of_pump(`energy = "hydraulic" and pressure_psi > 3000`) == false
  expect of_pump("pressure_psi > 2999.9999999999999999999") == true
  expect of_pump("voltage_v in (12, 24.0)") == true
  expect of_pump("temperature_f < -39.5") == true
  expect of_pump(`energy not in ("hydraulic", "pneumatic")`) == false
  expect of_pump(`medium contains "oil" or area = "yard"`) == true
  expect of_pump("true") == true
}

test "texts match whatever their case" {
  expect of_pump(`energy = "Hydraulic" and medium in ("Mineral Oil ")`) == true
  expect of_pump(`area = "UNITÉ 4" and area starts_with "UNITÉ" and area like "%É _"`) == true
  expect of_pump(`medium contains "oil "`) == false
}

test "a condition's text means what it looks like, whatever it was pasted in with" {
  gaps = plain.spaces.flat_map(space => ["{space}", " {space}"])
    + plain.unseen.flat_map(c => ["{c} ", " {c} "])
  comparison =
    each(`= "l@oil"`, `in ("l@oil")`, `contains "l@o"`, `starts_with "l@"`, `like "%@o%"`)
  point_values = Point { ..pump(), medium: "l oil" }.values()
  for gap in gaps {
    expect parse("medium " + comparison.replace("@", gap)).matches(point_values) == true
  }
}

test "a condition is undecided only if a missing attribute could change the answer" {
  unmeasured = Point { ..pump(), pressure_psi: none }.values()
  expect parse(`energy = "hydraulic" and pressure_psi > 3000`).matches(unmeasured) is none
  expect parse("not pressure_psi > 3000").matches(unmeasured) is none
  expect parse("pressure_psi != 3000").matches(unmeasured) is none
  expect parse(`pressure_psi > 3000 and energy = "thermal"`).matches(unmeasured) == false
  expect parse(`pressure_psi > 3000 or energy = "hydraulic"`).matches(unmeasured) == true
}

fn complaint(text: Str) -> Text {
  _ = parse(text) catch e {
    expect e.status == 400
    return e.public_message()
  }

  "accepted"
}

test "a name that isn't an attribute is refused, wherever it is" {
  expect complaint("presure > 3000").starts_with("presure: isn't one of")
  expect complaint(`true or not (voltage_v > 1 and tag in ("A"))`).starts_with("tag: isn't one of")
  expect complaint("id = null").starts_with("id: isn't one of")
  expect complaint(`area.name = "yard"`).starts_with("area: isn't one of")
  expect complaint("^voltage_v > 1").starts_with("^voltage_v: isn't one of")
  expect complaint("voltage_v > limit") == "voltage_v: has to be compared with a value"
}

test "a comparison that can't mean what was intended is refused" {
  text = each(
    `energy = "hydralic"`,
    `energy in ("thermal", "steam")`,
    `energy > "hydraulic"`,
    `pressure_psi > "3000"`,
    "pressure_psi contains 3",
    "pressure_psi > 2027-01-01",
    "pressure_psi != null and pressure_psi > 3000",
    "pressure_psi in ()",
    "pressure_psi",
    "3000 < pressure_psi",
    "area = 4",
    `area > "unit 10"`,
    "voltage_v >",
    "",
  )
  expect complaint(text) != "accepted"
}

// Plants may have saved any of these, so a later parser has to go on reading them in the same way.
test "unusual ways to write a condition keep their meaning" {
  (text, answer) = each(
    (`energy='hydraulic'`, true),
    ("`voltage_v` = 24", true),
    ("\tpressure_psi>=3e3\r\nand\ntemperature_f<-0.0 ", true),
    ("pressure_psi < 99999999999999999999999", true),
    (`area != "the \"old\" yard\\"`, true),
    (`medium not contains "oil" or medium not starts_with "min"`, false),
    (`medium = "" or medium like ""`, false),
    ("not not ((false))", false),
  )
  expect of_pump(text) == answer
}

test "a refusal lists every attribute, or every energy type" {
  expect Attribute.all.all(attribute => complaint("x = 1").contains(attribute.name))
  expect Energy.all.all(energy => complaint("energy = 1").contains(energy.name))
}

test "a condition knows which attributes it names" {
  condition = parse(`not (area = "yard" or voltage_v in (1)) and energy = "other"`)
  expect condition.attributes == [:energy, :voltage_v, :area]
}

fn expect_plain_answers(clause: Clause, points: [Facts]) {
  parsed = parse(clause.written())
  expect parsed.attributes.map(attribute => attribute.name)
    == plain.attributes.filter(name => clause.names(name))
  for facts in points {
    point = json.decode<Point>("\{\"id\":1,{facts.members("P")}}")
    expect parsed.matches(point.values()) == clause.answer(facts)
  }
}

test "every operator on every attribute gives the plain version's answer" {
  var rng = random.new(1)
  points = List.filled_by(80, _ => plain.draw_facts(edit rng))
  for clause in plain.comparisons_of(each(plain.attributes)) {
    expect_plain_answers(clause, points)
  }
}

test "a nested condition gives the plain version's answer" (seed: u64) {
  var rng = random.new(seed)
  points = List.filled_by(12, _ => plain.draw_facts(edit rng))
  for depth in 1..=4 {
    expect_plain_answers(plain.draw_clause(edit rng, depth), points)
  }
}

// The library that evaluates a condition gives up at some depth, and would then call it undecided.
test "however deep a condition is, it's either refused or decided" {
  (opening, closing, flips) = each(
    ("not ", "", true),
    ("not(", ")", true),
    ("(", ")", false),
    ("not(false or ", ")", true),
    ("(true and(false or ", "))", false),
  )
  for depth in 1..=250 {
    text = opening.repeat(depth) + "voltage_v != 0" + closing.repeat(depth)
    if depth > 49 and complaint(text) != "accepted" { continue }
    expect of_pump(text) == not (flips and depth % 2 == 1)
  }
}
