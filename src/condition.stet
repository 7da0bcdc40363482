// A rule's condition, such as `energy = "hydraulic" and pressure_psi > 3000`.
import decimal
import error
import filters { Comparison, Filter, Operand, Record, Value }
import ./point { Attribute, Energy }

pub type ConditionText = Text where it.size <= 1000, "must be up to 1,000 bytes"

// Only `parse` makes one. `text` is what the safety lead wrote, and is what's saved.
pub type Condition {
  pub readonly text: Text,
  pub readonly filter: Filter,
  pub readonly attributes: List<Attribute>,  // those that it names
}
  claim names_only_attributes(@filter)

spec fn names_only_attributes(filter: Filter) -> Bool {
  match filter {
    :all_of(parts) | :any_of(parts) | :none_of(parts) => every part in parts {
      names_only_attributes(part)
    }
    :compare(left, _, right) => is_attribute(left) and right is :value(_)
    :one_of(operand, _) | :is_null(operand) => is_attribute(operand)
    :exists(_, _) => false
  }
}

spec fn is_attribute(operand: Operand) -> Bool {
  operand is :field(name) and name.levels_up == 0 and Attribute.from_name(name.text) is not none
}

// What a lead may write. Saved conditions are parsed again whenever they're used, so taking
// anything out of this would strand the rules that plants have already saved.
spec fn is_allowed(written: Filter) -> Bool {
  match written {
    :all_of(parts) | :any_of(parts) | :none_of(parts) => every part in parts { is_allowed(part) }
    :compare(left, comparison, right) => right is :value(value) and can_ask(left, comparison, value)
    :one_of(operand, values) => not values.is_empty()
      and every value in values { can_ask(operand, :equal, value) }
    :is_null(_) | :exists(_, _) => false
  }
}

spec fn can_ask(operand: Operand, comparison: Comparison, value: Value) -> Bool {
  operand is :field(name)
    and name.levels_up == 0
    and Attribute.from_name(name.text) is some(attribute)
    and suits(attribute, comparison, value)
}

spec fn suits(attribute: Attribute, comparison: Comparison, value: Value) -> Bool {
  match attribute {
    :pressure_psi | :voltage_v | :temperature_f => comparison is :equal | :less | :at_most
        | :greater | :at_least
      and value is :int(_) | :decimal(_)
    :medium | :area => comparison is :equal | :contains | :starts_with | :like and value is :text(_)
    :energy => comparison is :equal
      and value is :text(text)
      and Energy.from_name(point.respelled(text)) is not none
  }
}

// The two have the same comparisons, of the same attributes, joined in the same way.
spec fn says_the_same(written: Filter, kept: Filter) -> Bool {
  match written {
    :all_of(parts) => kept is :all_of(others) and all_say_the_same(parts, others)
    :any_of(parts) => kept is :any_of(others) and all_say_the_same(parts, others)
    :none_of(parts) => kept is :none_of(others) and all_say_the_same(parts, others)
    :compare(left, comparison, right) => kept
        is :compare(kept_left, kept_comparison, :value(kept_value))
      and identical(kept_left, left)
      and kept_comparison == comparison
      and right is :value(value)
      and is_respelled(value, kept_value, comparison)
    :one_of(operand, values) => kept is :one_of(kept_operand, others)
      and identical(kept_operand, operand)
      and others.size == values.size
      and every at, value in values { is_respelled(value, others[at], :equal) }
    :is_null(_) | :exists(_, _) => false
  }
}

spec fn all_say_the_same(written: [Filter], kept: [Filter]) -> Bool {
  kept.size == written.size and every at, part in written { says_the_same(part, kept[at]) }
}

// A number keeps its value. A text is respelled as a name is, or as a pattern.
spec fn is_respelled(written: Value, kept: Value, comparison: Comparison) -> Bool {
  match written {
    :int(whole) => kept is :decimal(number) and number == decimal.Unbounded.of_int(whole)
    :decimal(_) => identical(kept, written)
    :text(text) => kept is :text(spelled)
      and spelled
        == if comparison == :equal { point.respelled(text) } else { point.respelled_pattern(text) }
    else => false
  }
}

// Fails with a 400 that says what's wrong. It refuses whatever couldn't be decided for a point that
// has all of its attributes, so a condition is only undecided for a missing one. A rule has other
// reasons too, such as the kind `any` (see `Rule.matches`).
pub fn parse(text: Str) -> Condition {
  claim if filters.parse(text) returns written { succeeds == is_allowed(written) }
  claim if succeeds {
    result.text == text
      and filters.parse(text) returns written
      and says_the_same(written, result.filter)
  }

  filter = checked(filters.parse(text))
  attributes = Attribute.all.filter(attribute => mentions(filter, attribute))
  Condition { text, filter, attributes }
}

// Returns none if the answer depends on an attribute that the point lacks. So
// `energy = "hydraulic" and pressure_psi > 3000` is false of an electrical point with no pressure,
// and none for a hydraulic one.
pub fn Condition.matches(self, point_values: Record) -> Bool? { @filter.matches(point_values) }

// The texts that the attribute is compared with by `=`, `!=` or `in`, which leaves out patterns.
pub fn Condition.exact_texts(self, attribute: Attribute) -> List<Text> {
  exact_values(@filter, attribute)
    .filter_map(value => if value is :text(text) { some(text) } else { none })
}

fn exact_values(filter: Filter, attribute: Attribute) -> List<Value> {
  match filter {
    :all_of(parts) | :any_of(parts) | :none_of(parts) =>
      parts.flat_map(part => exact_values(part, attribute))
    :compare(_, :equal, :value(value)) if mentions(filter, attribute) => [value]
    :one_of(_, values) if mentions(filter, attribute) => values
    :compare(_, _, _) | :one_of(_, _) | :is_null(_) | :exists(_, _) => []
  }
}

pub fn mentions(filter: Filter, attribute: Attribute) -> Bool {
  match filter {
    :all_of(parts) | :any_of(parts) | :none_of(parts) =>
      parts.any(part => mentions(part, attribute))
    :compare(operand, _, _) | :one_of(operand, _) | :is_null(operand) =>
      operand is :field(name) and name.text == attribute.name
    :exists(_, _) => false
  }
}

// Returns the filter with its texts spelled as a point's are. `filters.parse` limits the depth.
fn checked(filter: Filter) -> Filter {
  claim succeeds == is_allowed(filter)
  claim if succeeds {
    names_only_attributes(result) and says_the_same(filter, result)
  }

  match filter {
    :all_of(parts) => :all_of(all_checked(parts))
    :any_of(parts) => :any_of(all_checked(parts))
    :none_of(parts) => :none_of(all_checked(parts))
    :compare(left, comparison, right) => {
      attribute = attribute_in(left)
      :value(value) = right else fail refusal(attribute.name, "has to be compared with a value")
      :compare(left, comparison, :value(checked_value(attribute, comparison, value)))
    }
    :one_of(operand, values) => {
      attribute = attribute_in(operand)
      if values.is_empty() { fail refusal(attribute.name, "has an empty list") }
      :one_of(operand, values.map(value => checked_value(attribute, :equal, value)))
    }
    // `pressure_psi != null and …` would let a point through because its pressure is missing.
    :is_null(operand) => fail refusal(attribute_in(operand).name, "can't be compared with null")
    :exists(name, _) => fail not_an_attribute(name.text)
  }
}

fn all_checked(parts: [Filter]) -> List<Filter> {
  claim succeeds == every part in parts { is_allowed(part) }
  claim if succeeds { all_say_the_same(parts, result) }
  claim if succeeds {
    every part in result { names_only_attributes(part) }
  }

  parts.map(part => checked(part))
}

fn attribute_in(operand: Operand) -> Attribute {
  :field(name) = operand else fail error.bad_request("a comparison has to begin with an attribute")
  if name.levels_up != 0 { fail not_an_attribute("^{name.text}") }
  Attribute.from_name(name.text) else fail not_an_attribute(name.text)
}

fn checked_value(attribute: Attribute, comparison: Comparison, value: Value) -> Value {
  claim succeeds == suits(attribute, comparison, value)
  claim if succeeds { is_respelled(value, result, comparison) }

  match attribute {
    :pressure_psi | :voltage_v | :temperature_f => {
      if comparison is :contains | :starts_with | :like or value is not :int(_) | :decimal(_) {
        fail refusal(attribute.name, "is a number, and has to be compared with one")
      }

      // A point's numbers are decimals, and converting once halves the time to compare them.
      if value is :int(whole) { :decimal(decimal.Unbounded.of_int(whole)) } else { value }
    }
    :energy => {
      if comparison is :equal
          and value is :text(text)
          and Energy.from_name(point.respelled(text)) is some(energy) {
        return :text(energy.name)
      }

      fail refusal(
        attribute.name,
        "has to equal electrical, mechanical, hydraulic, pneumatic, chemical, thermal or other",
      )
    }
    :medium | :area => {
      :text(text) =
        value else fail refusal(attribute.name, "has to be compared with a text in quotes")
      match comparison {
        :equal => :text(point.respelled(text))
        :contains | :starts_with | :like => :text(point.respelled_pattern(text))
        :less | :at_most | :greater | :at_least =>
          fail refusal(attribute.name, "is a text, which has no order")
      }
    }
  }
}

fn not_an_attribute(name: Str) -> error.Error {
  refusal(name, "isn't one of energy, pressure_psi, voltage_v, temperature_f, medium and area")
}

fn refusal(name: Str, take reason: error.Sentence) -> error.Error {
  error.with_field(error.bad_request(reason), name)
}
