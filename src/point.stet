// An isolation point, and what the registry knows about it.
import decimal
import filters { Record, Value }
import json { Json }
import sql { Row }
import unicode
import server/row_ids { Id }
import ./access { Points }
import ./method { Kind }

pub type Energy = electrical | mechanical | hydraulic | pneumatic | chemical | thermal | other
pub Energy is Json
pub Energy is Row

pub type Measure = Decimal(2)

// Gauge pressure, so a vacuum is below zero.
pub type Psi = Measure where -15 <= it <= 1_000_000_000

// A magnitude. If -125 V were allowed, it would slip under `voltage_v > 50`.
pub type Volts = Measure where 0 <= it <= 1_000_000_000

pub type Fahrenheit = Measure where -459.67 <= it <= 1_000_000_000

// An attribute is none if it isn't known. `medium` and `area` have been through `respelled`.
pub data Point {
  id: Id<Points>,
  tag: Text,
  energy: Energy? = none,
  pressure_psi: Psi? = none,
  voltage_v: Volts? = none,
  temperature_f: Fahrenheit? = none,
  medium: Text? = none,
  area: Text? = none,
}

pub Point is Json { writes_null = true }
pub Point is Row

// The kind of method that isolates it, which isn't known unless its energy is.
pub fn Point.kind(self) -> Kind? {
  claim (result is none) == (@energy is none)
  claim (result == some(:electrical)) == (@energy == some(:electrical))

  if (try @energy) == :electrical { :electrical } else { :valve }
}

// What a rule may ask about a point.
pub type Attribute = energy | pressure_psi | voltage_v | temperature_f | medium | area
pub Attribute is Json

pub spec fn Point.lacks(self, attribute: Attribute) -> Bool {
  match attribute {
    :energy => @energy is none
    :pressure_psi => @pressure_psi is none
    :voltage_v => @voltage_v is none
    :temperature_f => @temperature_f is none
    :medium => @medium is none
    :area => @area is none
  }
}

spec fn has_text(values: Record, name: Str, text: Str) -> Bool {
  values.get(name) is some(:text(found)) and found == text
}

spec fn has_number(values: Record, name: Str, measure: Measure) -> Bool {
  values.get(name) is some(:decimal(found)) and found == decimal.Unbounded.of(measure)
}

// What a condition is tested against. A missing attribute is left out, and is never a null. A
// comparison with a null would be false, where it has to be undecided.
pub fn Point.values(self) -> Record {
  claim every attribute: Attribute { result.has(attribute.name) == not @lacks(attribute) }
  claim if @energy is some(energy) { has_text(result, "energy", energy.name) }
  claim if @pressure_psi is some(psi) { has_number(result, "pressure_psi", psi) }
  claim if @voltage_v is some(volts) { has_number(result, "voltage_v", volts) }
  claim if @temperature_f is some(degrees) { has_number(result, "temperature_f", degrees) }
  claim if @medium is some(medium) { has_text(result, "medium", medium) }
  claim if @area is some(area) { has_text(result, "area", area) }

  var values = Record()
  for attribute in Attribute.all {
    if @value_of(attribute) is some(value) { values[attribute.name] = value }
  }

  values
}

fn Point.value_of(self, attribute: Attribute) -> Value? {
  match attribute {
    :energy => :text((try @energy).name)
    :pressure_psi => number(try @pressure_psi)
    :voltage_v => number(try @voltage_v)
    :temperature_f => number(try @temperature_f)
    :medium => :text(try @medium)
    :area => :text(try @area)
  }
}

fn number(measure: Measure) -> Value { :decimal(decimal.Unbounded.of(measure)) }

// Returns the one spelling of all the texts that read alike. Lists, points and rules keep a name
// this way, so that a rule about "steam" covers a point that was entered as "Steam ". A tag is kept
// as it's typed, and only compared this way.
pub fn respelled(text: Str) -> Text { unicode.trim(respelled_pattern(text)) }

// For what a rule looks for inside a name, where a space at either end counts.
pub fn respelled_pattern(text: Str) -> Text { unicode.nfc(unicode.fold_full(as_seen(text))) }

// Leaves out the characters that don't show, and makes each gap one ordinary space.
pub fn as_seen(text: Str) -> Text {
  var seen = ""
  for c in text.chars {
    if c.is_space() {
      if not seen.ends_with(" ") { seen.push(' ') }
    } else if not is_unseen(c) {
      seen.push_char(c)
    }
  }

  seen
}

// A NUL is left in, for the database to refuse.
fn is_unseen(c: Char) -> Bool {
  unicode.is_default_ignorable(c) or (unicode.category(c) == :control and c != '\u{0}')
}

expect respelled(" Crude OIL\u{a0}") == "crude oil"
expect respelled("E\u{301}thane") == respelled("éthane")
expect respelled("\u{feff}crude\u{a0}\u{200b} oil") == "crude oil"
