// A slow, obvious version of points and conditions, written from README.md. It uses none of the
// service's code, nor the library that parses and evaluates conditions.
import json
import random { Rng }
import unicode

pub const attributes: [Str] = [
  "energy", "pressure_psi", "voltage_v", "temperature_f", "medium", "area",
]

const gauges: [Str] = ["pressure_psi", "voltage_v", "temperature_f"]
pub const labels: [Str] = ["medium", "area"]

// Numbers are in thousandths. There are few values, so that conditions often land right on one.
const readings: [Int] = [-14_500, 0, 900_000, 2_999_990, 3_000_000, 3_000_010]
const thresholds: [Int] = [-14_500, -1000, 0, 2_999_990, 3_000_000, 3_000_005]

const energies: [Str] = [
  "electrical", "mechanical", "hydraulic", "pneumatic", "chemical", "thermal", "other",
]

pub const words: [Str] = ["éthane", "oil", "iso 5% oil", "oil_2"]
const fragments: [Str] = ["é", "oil", " oil", "%", "_", "%oil", "_thane", "%5_ o%"]

// ## Texts

fn chars_with(property: Str) -> List<Char> {
  ranges = unicode.property_ranges(property) else panic("Unicode has this property")
  var chars = List<Char>()
  for range in ranges.chunks(2) {
    for code in range[0]..=range[1] {
      chars.push(Char.of(u32(code)) else panic("no surrogate has this property"))
    }
  }

  chars
}

// Every character that shows as a gap.
pub const spaces: List<Char> = chars_with("White_Space")

// Every character that doesn't show at all, apart from NUL, which is refused.
pub const unseen: List<Char> = chars_with("Default_Ignorable_Code_Point")
  + chars_with("Control").filter(c => c != '\u{0}' and not spaces.has(c))

// Returns a text that reads the same, as it might come out of a spreadsheet or a web page.
fn pasted(edit rng: Rng, text: Str) -> Text {
  var typed = ""
  for c in text.chars {
    if rng.below(8) == 0 { typed.push_char(unseen[rng.below(unseen.size)]) }
    if c != ' ' {
      typed.push_char(c)
      continue
    }

    for _ in 0..=rng.below(2) { typed.push_char(spaces[rng.below(spaces.size)]) }
  }

  typed
}

// Returns the same medium or area, as a careless lead enters it.
pub fn careless(edit rng: Rng, name: Str) -> Text { pasted(edit rng, " {unicode.upper(name)} ") }

// ## Lists

// A name on the list of media, or on that of areas.
pub data Label { attribute: Text, name: Text }

pub fn list_path(attribute: Str) -> Str {
  if attribute == "medium" { "/media" } else { "/areas" }
}

// ## Points

// The attributes that are known, by name.
pub data Facts { numbers: Map<Text, Int> = Map(), texts: Map<Text, Text> = Map() }

pub fn Facts.knows(self, attribute: Str) -> Bool {
  @numbers.has(attribute) or @texts.has(attribute)
}

pub fn Facts.kind(self) -> Str {
  energy = @texts.get("energy") else return "unknown"
  if energy == "electrical" { "electrical" } else { "valve" }
}

// What has to be listed before a point with these facts is saved.
pub fn Facts.needs(self) -> List<Label> {
  labels.filter_map(attribute => Label { attribute, name: try @texts.get(attribute) })
}

// The same facts, with `new_name` in place of the label if they have it.
pub fn Facts.renamed(self, label: Label, new_name: Str) -> Facts {
  var facts = copy self
  if @needs().has(label) { facts.texts[label.attribute] = new_name }
  facts
}

// Each attribute is missing one time in `missing_one_in`.
pub fn draw_facts(edit rng: Rng, missing_one_in: Int = 4) -> Facts {
  var facts = Facts {}
  for attribute in attributes {
    if rng.below(missing_one_in) == 0 { continue }
    if gauges.has(attribute) {
      reading = readings[rng.below(readings.size)]
      facts.numbers[attribute] = if attribute == "voltage_v" { reading.abs() } else { reading }
    } else {
      choices = if attribute == "energy" { energies } else { words }
      facts.texts[attribute] = choices[rng.below(choices.size)]
    }
  }

  facts
}

// The members of a JSON object, as the registry shows them.
pub fn Facts.members(self, tag: Str) -> Text {
  var members = "\"tag\":{json.quote(tag)}"
  for name, number in @numbers { members.add(",\"{name}\":{number_text(number)}") }
  for name, text in @texts { members.add(",\"{name}\":{json.quote(text)}") }
  members
}

// The same facts, as a careless lead enters them.
pub fn Facts.careless(self, edit rng: Rng) -> Facts {
  var typed = copy self
  for name, text in @texts {
    if labels.has(name) { typed.texts[name] = careless(edit rng, text) }
  }

  typed
}

// As in 3000, -14.5 and 3000.005.
fn number_text(thousandths: Int) -> Text {
  var digits = "{thousandths.abs() / 1000}.{(thousandths.abs() % 1000).zero_pad(3)}"
  while digits.ends_with("0") { _ = digits.pop() }
  "{if thousandths < 0 { "-" } else { "" }}{digits.trim_suffix(".")}"
}

// ## Conditions

// A comparison has an attribute, an operator as it's written, and the values on its right.
pub type Clause =
  | constant(Bool)
  | of_number(Text, Text, List<Int>)
  | of_text(Text, Text, List<Text>)
  | negation(Clause)
  | both(Clause, Clause)
  | either(Clause, Clause)

// The attribute with every operator that it has, and with several values for each.
pub fn comparisons_of(attribute: Str) -> List<Clause> {
  var all = List<Clause>()
  if gauges.has(attribute) {
    for operator in ["=", "!=", "<", "<=", ">", ">="] {
      for threshold in thresholds { all.push(:of_number(attribute, operator, [threshold])) }
    }

    for operator in ["in", "not in"] {
      all.push(:of_number(attribute, operator, [3_000_000]))
      all.push(:of_number(attribute, operator, [0, 3_000_005, 2_999_990]))
    }

    return all
  }

  choices = if attribute == "energy" { energies } else { words }
  for word in choices {
    for operator in ["=", "!="] { all.push(:of_text(attribute, operator, [word])) }
    for operator in ["in", "not in"] { all.push(:of_text(attribute, operator, [choices[1], word])) }
  }

  if labels.has(attribute) {
    for operator in ["contains", "starts_with", "like", "not like"] {
      for fragment in fragments { all.push(:of_text(attribute, operator, [fragment])) }
    }
  }

  all
}

pub fn draw_clause(edit rng: Rng, depth: Int) -> Clause {
  if depth == 0 {
    if rng.below(12) == 0 { return :constant(rng.below(2) == 0) }
    choices = comparisons_of(attributes[rng.below(attributes.size)])
    return choices[rng.below(choices.size)]
  }

  (deep, other) = (draw_clause(edit rng, depth - 1), draw_clause(edit rng, rng.below(depth)))
  (left, right) = if rng.below(2) == 0 { (deep, other) } else { (other, deep) }
  match rng.below(5) {
    0 => :negation(left)
    1 | 2 => :both(left, right)
    else => :either(left, right)
  }
}

// It has only the parentheses that it needs, and its texts are in capitals.
pub fn Clause.written(self) -> Text {
  match self {
    :constant(answer) => "{answer}"
    :of_number(attribute, operator, numbers) =>
      comparison_text(attribute, operator, numbers.map(number_text))
    :of_text(attribute, operator, texts) =>
      comparison_text(attribute, operator, texts.map(text => "\"{unicode.upper(text)}\""))
    :negation(inner) => "not {inner.bracketed_if(inner is :both(_, _) | :either(_, _))}"
    :both(left, right) =>
      "{left.bracketed_if(left is :either(_, _))} and {right.bracketed_if(right is :either(_, _))}"
    :either(left, right) => "{left.written()} or {right.written()}"
  }
}

fn Clause.bracketed_if(self, is_needed: Bool) -> Text {
  if is_needed { "({@written()})" } else { @written() }
}

fn comparison_text(attribute: Str, operator: Str, values: [Text]) -> Text {
  right = if operator is "in" | "not in" { "({values.join(", ")})" } else { copy values[0] }
  "{attribute} {operator} {right}"
}

pub fn Clause.names(self, attribute: Str) -> Bool {
  match self {
    :constant(_) => false
    :of_number(named, _, _) | :of_text(named, _, _) => named == attribute
    :negation(inner) => inner.names(attribute)
    :both(left, right) | :either(left, right) => left.names(attribute) or right.names(attribute)
  }
}

// What has to be listed before a rule with this condition is saved.
pub fn Clause.needs(self) -> List<Label> {
  match self {
    :of_text(attribute, "=" | "!=" | "in" | "not in", names) if labels.has(attribute) =>
      names.map(name => Label { attribute, name })
    :constant(_) | :of_number(_, _, _) | :of_text(_, _, _) => []
    :negation(inner) => inner.needs()
    :both(left, right) | :either(left, right) => left.needs() + right.needs()
  }
}

// The same condition, where it has `new_name` in place of a name that it needs.
pub fn Clause.renamed(self, label: Label, new_name: Str) -> Clause {
  match self {
    :of_text(attribute, operator, names) if @needs().has(label) => :of_text(
      attribute,
      operator,
      names.map(name => if name == label.name { "{new_name}" } else { copy name }),
    )
    :constant(_) | :of_number(_, _, _) | :of_text(_, _, _) => self
    :negation(inner) => :negation(inner.renamed(label, new_name))
    :both(left, right) => :both(left.renamed(label, new_name), right.renamed(label, new_name))
    :either(left, right) => :either(left.renamed(label, new_name), right.renamed(label, new_name))
  }
}

// Returns none if it can't be decided.
pub fn Clause.answer(self, facts: Facts) -> Bool? {
  match self {
    :constant(answer) => answer
    :of_number(attribute, operator, numbers) =>
      number_fits(try facts.numbers.get(attribute), operator, numbers)
    :of_text(attribute, operator, texts) =>
      text_fits(try facts.texts.get(attribute), operator, texts)
    :negation(inner) => not try inner.answer(facts)
    :both(left, right) => joined(left.answer(facts), right.answer(facts), settled_by: false)
    :either(left, right) => joined(left.answer(facts), right.answer(facts), settled_by: true)
  }
}

// Returns whether a rule of this kind, with this condition, matches. It's none if that's undecided.
pub fn Clause.answer_as(self, rule_kind: Str, facts: Facts) -> Bool? {
  match (rule_kind, facts.kind()) {
    ("valve" | "any", "valve") | ("electrical", "electrical") => @answer(facts)
    ("valve", "electrical") | ("electrical", "valve") => false
    (_, "unknown") | ("any", "electrical") => if @answer(facts) == false { false } else { none }
    else => panic("there are no other kinds")
  }
}

fn joined(left: Bool?, right: Bool?, settled_by: Bool) -> Bool? {
  if left == settled_by or right == settled_by { return settled_by }
  if left is none or right is none { none } else { not settled_by }
}

fn number_fits(number: Int, operator: Str, values: [Int]) -> Bool {
  match operator {
    "=" | "in" => values.has(number)
    "!=" | "not in" => not values.has(number)
    "<" => number < values[0]
    "<=" => number <= values[0]
    ">" => number > values[0]
    ">=" => number >= values[0]
    else => panic("a number has no other operator")
  }
}

fn text_fits(text: Str, operator: Str, values: [Text]) -> Bool {
  match operator {
    "=" | "in" => values.any(value => value == text)
    "!=" | "not in" => values.all(value => value != text)
    "contains" => text.contains(values[0])
    "starts_with" => text.starts_with(values[0])
    "like" => is_like(text.char_list(), values[0].char_list())
    "not like" => not is_like(text.char_list(), values[0].char_list())
    else => panic("a text has no other operator")
  }
}

fn is_like(text: [Char], pattern: [Char]) -> Bool {
  first = pattern.first() else return text.is_empty()
  if first == '%' {
    return is_like(text, pattern[1..]) or (not text.is_empty() and is_like(text[1..], pattern))
  }

  not text.is_empty() and (first == '_' or first == text[0]) and is_like(text[1..], pattern[1..])
}
