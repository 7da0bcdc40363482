// Renaming a medium or an area, in its list and in the points and rules that have it.
import error
import filters { Filter, Record }
import server/db { Tx }
import server/http
import server/row
import server/verbs { Verbs }
import ./access { Areas, Media, SafetyLead }
import ./condition { Condition, ConditionText, mentions }
import ./lists { ListEntry, NameList, NewName }
import ./point { Attribute }
import ./point_query { surely }
import ./timing
import ./versions { Version, Wording }

pub fn add_routes(edit router: http.Router<Text>) {
  // These read and test every rule, as a submission does.
  router.with(timing.slow_route, group => {
    group.change("PUT /media/:id", (lead: SafetyLead, edit tx: Tx, id: Int, new: NewName) => {
      rename_entry<Media>(lead, edit tx, id, new)
    })

    group.change("PUT /areas/:id", (lead: SafetyLead, edit tx: Tx, id: Int, new: NewName) => {
      rename_entry<Areas>(lead, edit tx, id, new)
    })
  })
}

// Both names have been through `point.respelled`.
data Rename { attribute: Attribute, old_name: Text, new_name: Text }

fn rename_entry<L: NameList>(lead: SafetyLead, edit tx: Tx, id: Int, new: NewName) -> ListEntry<L> {
  entry = lists.entry_with_id<L>(edit tx, id)
  name = new.as_listed(own_name: entry.name)
  if name == entry.name { return entry }
  rename = Rename { attribute: L.attribute, old_name: entry.name, new_name: name }

  // A point's name has to be listed, so neither table could otherwise change before the other.
  tx.execute("set constraints point_medium_fkey, point_area_fkey deferred")
  rename_in_list<L>(lead, edit tx, rename)

  // The rules are tried against the points while those still have the old name.
  rename_in_rules(lead, edit tx, rename)
  rename_in_points<L>(lead, edit tx, rename)
  ListEntry { ..entry, name }
}

// This goes by the list's unique index, since a look at the list would miss a name that's being
// added.
fn rename_in_list<L: NameList>(lead: SafetyLead, edit tx: Tx, rename: Rename) {
  _ = tx.execute_and_count(
    "update {L.entries_to_write(lead)} set name = {rename.new_name} where name = {rename.old_name}"
  ) catch error.Error { cause: :duplicate(_), .. } {
    fail lists.listed_already()
  }
}

fn rename_in_points<L: NameList>(lead: SafetyLead, edit tx: Tx, rename: Rename) {
  tx.execute("""
    update {access.points_to_write(lead)}
    set {L.point_column()} = {rename.new_name}, version = version + 1
    where {L.point_column()} = {rename.old_name}
    """)
}

// ## The rules

// Gives a new version to each rule in force that compares with the old name. Fails with a 409 at
// the first rule that the rename would affect, whether or not that one has the name.
fn rename_in_rules(lead: SafetyLead, edit tx: Tx, rename: Rename) {
  // What's saved is within the limit, and was tried against the version that it follows.
  claim before save_renamed(_, _, replaced, saved) {
    saved.text.size <= 1000
      and last changes_an_answer(_, tried, earlier, later) returned false
      and tried == rename
      and earlier.text == replaced.condition
      and identical(later, saved)
  }

  for latest in versions.in_force(edit tx) {
    // One that can't be read is undecided for every point, whatever its names are.
    before = latest.parsed_condition() else continue
    text = ConditionText.of(text_after(before, rename) else before.text)
      else fail affected(latest, "would have a condition of over 1,000 bytes")
    after = condition.parse(text)
    if changes_an_answer(edit tx, rename, before, after) {
      fail affected(latest, "would have a different answer for a point")
    }

    if after.text != before.text { save_renamed(lead, edit tx, latest, after) }
  }
}

// This keeps the kind, since a rule of the kind `any` would otherwise stop protecting electrical
// points. It doesn't check the other names, since a rule that an earlier build left with an
// unlisted one has to follow a rename too.
fn save_renamed(lead: SafetyLead, edit tx: Tx, latest: Version, renamed: Condition) {
  wording = Wording { name: latest.name, condition: renamed, method: latest.method }
  tx.execute(versions.insertion(lead, latest.id.value, latest.version + 1, latest.kind, wording))
}

fn affected(rule: Version, reason: error.Sentence) -> error.Error {
  error.with_field(error.conflict("rule {rule.id} {reason}", code: "rule_affected"), rule.name)
}

// ## Rewriting a condition

// Returns the text with the new name wherever `=`, `!=` or `in` compares that attribute with the
// old one, and otherwise as it was written. Returns none if there's no such place.
fn text_after(before: Condition, rename: Rename) -> Text? {
  is_renamed = texts_to_rename(before.filter, rename)
  if not is_renamed.has(true) { return none }

  // The parser doesn't say where it found each text, but it keeps them in order.
  spans = quoted_spans(before.text)
  if spans.size != is_renamed.size { panic("each text in a filter was written in quotes") }
  var text = "", copied = 0
  for at, (start, end) in spans {
    if not is_renamed[at] { continue }
    text.add(before.text[copied..start])
    text.add(quoted(rename.new_name))
    copied = end
  }

  text + before.text[copied..]
}

// Has an item for each of the filter's texts, including its patterns.
fn texts_to_rename(filter: Filter, rename: Rename) -> List<Bool> {
  match filter {
    :all_of(parts) | :any_of(parts) | :none_of(parts) =>
      parts.flat_map(part => texts_to_rename(part, rename))
    :compare(_, comparison, :value(:text(text))) => [
      comparison == :equal and mentions(filter, rename.attribute) and text == rename.old_name,
    ]
    :one_of(_, values) => values.filter_map(value => {
      :text(text) = value else return none
      mentions(filter, rename.attribute) and text == rename.old_name
    })
    :compare(_, _, _) | :is_null(_) | :exists(_, _) => []
  }
}

// Returns where each text of a condition starts and ends, with its quotes.
fn quoted_spans(text: Str) -> List<(Int, Int)> {
  var spans = List<(Int, Int)>(), at = 0
  while at < text.size {
    start = at
    at += 1
    if text[start] is not '"' | '\'' { continue }
    while text[at] != text[start] {
      at += if text[at] == '\\' { 2 } else { 1 }
    }

    at += 1
    spans.push((start, at))
  }

  spans
}

fn quoted(name: Str) -> Text { `"` + name.replace(`\`, `\\`).replace(`"`, `\"`) + `"` }

// ## Trying a rewritten condition against the points

// Returns whether `after` would give any point another answer, once it's renamed, than `before`
// gives it now. This takes no account of a point's kind. Only those with the old name are asked
// about, since no point has the new one, and the two conditions treat every other name alike.
fn changes_an_answer(edit tx: Tx, rename: Rename, before: Condition, after: Condition) -> Bool {
  was = given(before, rename.attribute, rename.old_name)
  will_be = given(after, rename.attribute, rename.new_name)
  if was == will_be { return false }
  changed: Filter = :all_of([
    filters.compare(rename.attribute.name, :equal, :text(rename.old_name)),
    :any_of([
      just_one_of(surely(was, true), surely(will_be, true)),
      just_one_of(surely(was, false), surely(will_be, false)),
    ]),
  ])

  row.required(tx.one(point_query.of(changed).select_count())) > 0
}

fn just_one_of(a: Filter, b: Filter) -> Filter {
  :any_of([:all_of([a, :none_of([b])]), :all_of([b, :none_of([a])])])
}

// What's left to ask of a point whose medium or area is `name`.
fn given(wanted: Condition, attribute: Attribute, name: Str) -> Filter {
  var known = Record()
  known[attribute.name] = :text(name)
  settled(wanted.filter, known)
}

// Replaces each comparison that `known` decides with `true` or `false`.
fn settled(filter: Filter, known: Record) -> Filter {
  match filter {
    :all_of(parts) => :all_of(parts.map(part => settled(part, known)))
    :any_of(parts) => :any_of(parts.map(part => settled(part, known)))
    :none_of(parts) => :none_of(parts.map(part => settled(part, known)))
    :compare(_, _, _) | :one_of(_, _) | :is_null(_) | :exists(_, _) => match filter.matches(known) {
      some(true) => filters.everything()
      some(false) => filters.no_rows()
      none => filter
    }
  }
}
