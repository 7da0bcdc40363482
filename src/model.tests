// Runs days of random work on the real server and on a plain model of the spec, and compares them.
// This is what checks the statements that read a procedure's steps and the rules in force.
import json { Json }
import random { Rng }
import server/scenarios { Reply, TestClient, kill, start }
import ./helpers {
  new_lead, new_planner, plan, post_name, post_rule, put_name, put_point, put_rule, skip,
  submit_with_key, with_server,
}
import ./plain { Clause, Facts, Label }

with scenarios

// Each kind's, from the weakest. The model keeps a method as its place in this list.
const methods: [Str] = [
  "single_valve", "double_block", "double_block_and_bleed", "double_block_and_bleed_spool_removed",
  "switch_locked_off", "fuses_removed", "racked_out", "racked_out_and_grounded",
]

fn kind_of_method(method: Int) -> Str {
  if method < 4 { "valve" } else { "electrical" }
}

data Cited is Json { id: Int, version: Int, name: Text }
data Short is Json { point_id: Int, tag: Text, chosen: Text, required: Text, rules: List<Cited> }
data Open is Json { point_id: Int, tag: Text, missing: List<Text>, rules: List<Cited> }
data Unfit is Json { point_id: Int, tag: Text, chosen: Text, reason: Text }
data Asked is Json { id: Int, version: Int, name: Text, method: Text }
data Listed is Json { id: Int, name: Text, point_count: Int }

// `number` is the one in the tag. `shown` is the point as a judgement has it, which is without its
// version.
data ModelPoint { tag: Text, number: Int, version: Int, facts: Facts, shown: Text }

data ModelRule { latest: Cited, clause: Clause, method: Int, kind: Text, is_retired: Bool }
data ModelStep { point_id: Int, method: Int }

data ModelProcedure {
  steps: List<ModelStep>,
  status: Text,
  judgements: Int = 0,
  judged_tags: List<Text> = [],
}

// `at` is the procedure's place, and `judgements` is how many it had once this one was answered.
data Submission { key: Text, at: Int, judgements: Int, outcome: Text, body: Text }

data Findings {
  shortfalls: List<Short> = [],
  undecided: List<Open> = [],
  unsuited: List<Unfit> = [],
}

fn Findings.is_empty(self) -> Bool {
  @shortfalls.is_empty() and @undecided.is_empty() and @unsuited.is_empty()
}

// A point's, a rule's or a procedure's id is one more than its place in its list.
type Plant {
  lead: TestClient,
  planner: TestClient,
  rng: Rng,
  listed: Map<Label, Int> = Map(),  // Each name's id.
  points: List<ModelPoint> = [],
  rules: List<ModelRule> = [],
  procedures: List<ModelProcedure> = [],
  records: List<(Text, Text)> = [],  // Each judgement's path, and what it said at first.
  submitted_today: List<Submission> = [],
  seen: Set<Text> = Set(),  // The kinds of judgement and refusal that have come up.
}

// ## The spec

// Returns why the method doesn't suit the point, if it doesn't.
fn ModelPoint.reason_against(self, method: Int) -> Str? {
  if @facts.kind() == "unknown" { return "energy_unknown" }
  if @facts.kind() == "valve" and (@facts.numbers.get("voltage_v") else 0) > 0 {
    return "mixed_energy"
  }

  if @facts.kind() != kind_of_method(method) { "wrong_kind" } else { none }
}

fn ModelRule.answer(self, point: ModelPoint) -> Bool? { @clause.answer_as(@kind, point.facts) }

fn Plant.in_force(self) -> List<ModelRule> { @rules.filter(rule => not rule.is_retired) }

fn Plant.point_count(self, label: Label) -> Int {
  @points.count(point => point.facts.needs().has(label))
}

fn Plant.tags_of(self, steps: [ModelStep]) -> List<Text> {
  steps.map(step => copy @points[step.point_id - 1].tag)
}

// Returns the ids of the approved procedures that list the point.
fn Plant.approvals_of(self, point_id: Int) -> List<Int> {
  List.filled_by(@procedures.size, at => at + 1).filter(id => {
    @procedures[id - 1].status == "approved"
      and @procedures[id - 1].steps.any(step => step.point_id == point_id)
  })
}

fn Plant.findings(self, steps: [ModelStep]) -> Findings {
  var found = Findings {}
  for step in steps {
    point = @points[step.point_id - 1]
    if point.reason_against(step.method) is some(reason) {
      chosen = methods[step.method]
      found.unsuited.push(Unfit { point_id: step.point_id, tag: point.tag, chosen, reason })
    }

    matching = @in_force().filter(rule => rule.answer(point) == true)
    required = matching.map(rule => rule.method).max() else 0
    if kind_of_method(step.method) == point.facts.kind() and step.method < required {
      found.shortfalls.push(Short {
        point_id: step.point_id,
        tag: point.tag,
        chosen: methods[step.method],
        required: methods[required],
        rules: matching.filter(rule => rule.method > step.method).map(rule => copy rule.latest),
      })
    }

    open = @in_force().filter(rule => rule.answer(point) is none)
    if not open.is_empty() {
      missing = plain.attributes.filter(
        name => not point.facts.knows(name)
          and (name == "energy" or open.any(rule => rule.clause.names(name)))
      )
      found.undecided.push(Open {
        point_id: step.point_id,
        tag: point.tag,
        missing: missing.sorted().map(name => "{name}"),
        rules: open.map(rule => copy rule.latest),
      })
    }
  }

  found
}

// Returns the first rule in force whose condition would have another answer for some point.
fn Plant.affected_by(self, label: Label, new_name: Str) -> ModelRule? {
  @in_force().first_where(rule => {
    renamed = rule.clause.renamed(label, new_name)
    @points.any(
      point => renamed.answer(point.facts.renamed(label, new_name))
        != rule.clause.answer(point.facts)
    )
  })
}

fn Plant.expect_judgement(edit self, reply: Reply, at: Int, outcome: Str) {
  steps = copy @procedures[at].steps
  found = @findings(steps)
  expect reply.int_at("procedure_id") == at + 1 and reply.text_at("outcome") == outcome
  expect reply.json_at("shortfalls") == json.encode(found.shortfalls)
  expect reply.json_at("unsuited") == json.encode(found.unsuited)
  expect reply.json_at("judged_by") == json.encode(@in_force().map(rule => copy rule.latest))

  var undecided = json.decode<List<Open>>(reply.json_at("undecided"))
  for edit entry in undecided { entry.missing.sort() }
  expect undecided == found.undecided

  expect reply.int_at("steps.size") == steps.size
  for position, step in steps {
    expect reply.json_at("steps.{position}.point") == @points[step.point_id - 1].shown
    expect reply.text_at("steps.{position}.method") == methods[step.method]
  }

  @procedures[at].status = outcome
  @procedures[at].judgements += 1
  @procedures[at].judged_tags = @tags_of(steps)
  @records.push(("/judgements/{reply.int_at("id")}", copy reply.body))
  @seen.add(outcome)
  if not found.shortfalls.is_empty() { @seen.add("shortfall") }
  if not found.undecided.is_empty() { @seen.add("undecided") }
  for unfit in found.unsuited { @seen.add(unfit.reason) }
}

// ## What people do

// The lead is refused for as long as a name is unlisted, adds the one that `field_for` says was
// refused, and tries again. Returns the last reply.
fn Plant.save_once_listed(
  edit self,
  needs: [Label],
  field_for: fn(Label) -> Text,
  save: fn(TestClient) -> Reply,
) -> Reply {
  loop {
    reply = save(@lead)
    unlisted = needs.filter(label => not @listed.has(label))
    if unlisted.is_empty() { return reply }
    expect reply.status() == 400
    named = unlisted.first_where(label => field_for(label) == reply.text_at("field"))
      else panic("the refusal names nothing that's unlisted")
    typed = plain.careless(edit @rng, named.name)
    @listed[named] = post_name(@lead, plain.list_path(named.attribute), typed).int_at("id")
  }
}

// A name is removed exactly when no point has it, and no rule in force needs it to be listed.
fn Plant.try_to_empty_lists(edit self) {
  for label, id in copy @listed {
    reply = @lead.delete("{plain.list_path(label.attribute)}/{id}")
    if @point_count(label) > 0 {
      expect reply.status() == 409 and reply.text_at("code") == "name_in_use"
      expect reply.text_at("error") == "a point has that name"
    } else if @in_force().first_where(rule => rule.clause.needs().has(label)) is some(rule) {
      expect reply.status() == 409 and reply.text_at("code") == "name_in_use"
      expect reply.text_at("error").starts_with("{rule.latest.name}: rule {rule.latest.id} ")
      @seen.add("held_by_rule")
    } else {
      expect reply.status() == 204
      _ = @listed.swap_remove(label)
    }
  }
}

// The new name may be its own, another entry's, or one that only a rule still has.
fn Plant.rename(edit self, label: Label, id: Int) {
  names: List<Str> = copy plain.words + ["gas", "oil 2", `6" méthane`]
  renamed = Label { attribute: label.attribute, name: names[@rng.below(names.size)] }
  typed = plain.careless(edit @rng, renamed.name)
  reply = put_name(@lead, "{plain.list_path(label.attribute)}/{id}", typed)
  if renamed != label and @listed.has(renamed) {
    expect reply.status() == 409 and reply.text_at("code") == "name_taken"
    return
  }

  if @affected_by(label, renamed.name) is some(rule) {
    expect reply.status() == 409 and reply.text_at("code") == "rule_affected"
    expect reply.text_at("error").starts_with("{rule.latest.name}: rule {rule.latest.id} ")
    @seen.add("rule_affected")
    return
  }

  expect reply.body
    == json.encode(Listed { id, name: renamed.name, point_count: @point_count(label) })
  if renamed == label { return }
  _ = @listed.swap_remove(label)
  @listed[renamed] = id
  for edit point in @points {
    if not point.facts.needs().has(label) { continue }
    member = "\"{label.attribute}\":"
    point.shown =
      point.shown.replace(member + json.quote(label.name), member + json.quote(renamed.name))
    point.facts = point.facts.renamed(label, renamed.name)
    point.version += 1
  }

  for edit rule in @rules {
    if rule.is_retired or not rule.clause.needs().has(label) { continue }
    rule.clause = rule.clause.renamed(label, renamed.name)
    rule.latest.version += 1
    @seen.add("rule_renamed")
  }
}

fn Plant.try_to_rename_all(edit self) {
  for label, id in copy @listed { @rename(label, id) }
  for at, point in @points {
    expect @planner.get("/points/{at + 1}").body
      == "{point.shown.trim_suffix("}")},\"version\":{point.version}}"
  }

  for at, rule in @rules {
    shown = @planner.get("/rules/{at + 1}")
    expect shown.int_at("version") == rule.latest.version and shown.text_at("kind") == rule.kind
  }
}

// Left to chance, few points would be electrical, and most of the others would have a voltage.
fn Plant.draw_facts(edit self) -> Facts {
  var facts = plain.draw_facts(edit @rng, missing_one_in: 5)
  match @rng.below(3) {
    0 => facts.texts["energy"] = "electrical"
    1 => facts.numbers["voltage_v"] = 0
    else => {}
  }

  facts
}

fn Plant.save_point(edit self, at: Int) {
  facts = @draw_facts()
  is_new = at == @points.size
  number = if is_new or @rng.below(2) == 0 { @rng.below(100) } else { @points[at].number }
  tag = ["P{at}-{number}", "p{at}-{number}", "P{at} - {number}"][@rng.below(3)]
  entry = "\{{facts.careless(edit @rng).members(tag)}}"
  version = if is_new { 0 } else { @points[at].version }
  reply = @save_once_listed(
    facts.needs(),
    label => copy label.attribute,
    lead => {
      if is_new { lead.post("/points", entry) } else { put_point(lead, at + 1, version, entry) }
    },
  )

  approvals = @approvals_of(at + 1)
  if not approvals.is_empty() and tag.lower_ascii() != @points[at].tag.lower_ascii() {
    expect reply.status() == 409 and reply.text_at("code") == "point_in_use"
    expect approvals.any(id => reply.text_at("error").contains("procedure {id} "))
    @seen.add("point_in_use")
    return
  }

  expect reply.int_at("id") == at + 1 and reply.int_at("version") == version + 1

  // Nothing that's made from any other version is saved over it.
  for other in 0..=version + 2 {
    if other == version + 1 { continue }
    refused = put_point(@lead, at + 1, other, json.object().put("tag", tag).finish())
    expect refused.status() == 409 and refused.text_at("code") == "stale_version"
  }

  expect @planner.get("/points/{at + 1}").body == reply.body
  shown = reply.body.replace(",\"version\":{version + 1}", "")
  point = ModelPoint { tag, number, version: version + 1, facts, shown }
  if is_new { @points.push(point) } else { @points[at] = point }
}

fn Plant.save_rule(edit self, at: Int) {
  depth = @rng.below(3)
  (clause, method) = (plain.draw_clause(edit @rng, depth), @rng.below(methods.size))
  if at == @rules.size {
    name = "Rule {at + 1}"
    added = @save_once_listed(
      clause.needs(),
      label => copy label.name,
      lead => { post_rule(lead, clause.written(), methods[method], name) },
    )

    expect added.int_at("id") == at + 1
    @rules.push(ModelRule {
      latest: Cited { id: at + 1, version: 1, name },
      clause,
      method,
      kind: kind_of_method(method),
      is_retired: false,
    })

    return
  }

  (version, is_retired) = (@rules[at].latest.version, @rng.below(3) == 0)
  written = clause.written()

  // Whatever else a save changes, a rule of the kind `any` stays so until a lead names another.
  has_no_kind = @rules[at].kind == "any"
  if has_no_kind {
    refused = put_rule(@lead, at + 1, version, written, methods[method], is_retired)
    expect refused.status() == 409 and refused.text_at("code") == "kind_needed"
    @seen.add("kind_needed")
  }

  for other in ["valve", "electrical", "any"] {
    if other == kind_of_method(method) { continue }
    refused = put_rule(@lead, at + 1, version, written, methods[method], is_retired, other)
    expect refused.status() == 400 and refused.text_at("field") == "kind"
  }

  named: Str? = if has_no_kind or version % 2 == 0 { kind_of_method(method) } else { none }
  needs: List<Label> = if is_retired { [] } else { clause.needs() }
  changed = @save_once_listed(
    needs,
    label => copy label.name,
    lead => put_rule(lead, at + 1, version, written, methods[method], is_retired, named),
  )

  expect changed.status() == 200
  latest = Cited { id: at + 1, version: version + 1, name: "A changed rule" }
  @rules[at] = ModelRule { latest, clause, method, kind: kind_of_method(method), is_retired }
}

fn Plant.save_rule_of_no_kind(edit self, at: Int) {
  (clause, method) = (plain.draw_clause(edit @rng, 1), @rng.below(4))
  version = @rules[at].latest.version
  helpers.put_rule_of_no_kind(at + 1, version, clause.written(), methods[method])
  latest = Cited { id: at + 1, version: version + 1, name: "An old rule" }
  @rules[at] = ModelRule { latest, clause, method, kind: "any", is_retired: false }
}

// Half of the time, the planner chooses the point's kind of method, and what the rules demand. They
// may then also leave out the points that nothing would get approved.
fn Plant.draw_steps(edit self) -> List<ModelStep> {
  var ids = List.filled_by(@points.size, at => at + 1), steps = List<ModelStep>()
  @rng.shuffle(edit ids)
  for point_id in ids.first_items(1 + @rng.below(3)) {
    steps.push(ModelStep { point_id, method: @rng.below(methods.size) })
  }

  if @rng.below(2) == 0 {
    for edit step in steps {
      step.method = step.method % 4
        + if @points[step.point_id - 1].facts.kind() == "electrical" { 4 } else { 0 }
      while not @findings([step]).shortfalls.is_empty() { step.method += 1 }
    }

    passing = steps.filter(step => @findings([step]).is_empty())
    if not passing.is_empty() and @rng.below(2) == 0 { return passing }
  }

  steps
}

fn Plant.save_procedure(edit self, at: Int) {
  steps = @draw_steps()
  body = plan(steps.map(step => (step.point_id, methods[step.method])))
  if at == @procedures.size {
    expect @planner.post("/procedures", body).int_at("id") == at + 1
    @procedures.push(ModelProcedure { steps, status: "draft" })
  } else if @procedures[at].status == "closed" {
    expect @planner.put("/procedures/{at + 1}", body).status() == 409
  } else {
    expect @planner.put("/procedures/{at + 1}", body).status() == 200
    @procedures[at] = ModelProcedure { ..@procedures[at], steps, status: "draft" }
  }
}

fn Plant.submit(edit self, at: Int) {
  key = "key-{@records.size}"
  reply = submit_with_key(@planner, "/procedures/{at + 1}", key)
  if @procedures[at].status is "approved" | "closed" {
    expect reply.status() == 409
  } else {
    outcome = if @findings(@procedures[at].steps).is_empty() { "approved" } else { "returned" }
    @expect_judgement(reply, at, outcome)
    judgements = @procedures[at].judgements
    @submitted_today.push(Submission { key, at, judgements, outcome, body: reply.body })
  }
}

// Whatever has happened since, a repeat never gives an outcome that isn't the procedure's now.
fn Plant.repeat_submissions(edit self) {
  for first in copy @submitted_today {
    again = submit_with_key(@planner, "/procedures/{first.at + 1}", first.key)
    (status, judgements) = (@procedures[first.at].status, @procedures[first.at].judgements)
    if status == first.outcome and judgements == first.judgements {
      expect again.status() == 200 and again.body == first.body
    } else {
      expect again.status() == 409 and again.text_at("code") == "superseded"
      @seen.add("superseded")
    }
  }
}

fn Plant.close(edit self, at: Int) {
  status = @planner.post("/procedures/{at + 1}/close", "").status()
  expect status == if @procedures[at].status == "closed" { 409 } else { 200 }
  @procedures[at].status = "closed"
}

fn Plant.act(edit self) {
  procedure = @rng.below(@procedures.size)
  match @rng.below(23) {
    0..=2 => @save_point(@rng.below(@points.size + 1))
    3..=7 => @save_rule(@rng.below(@rules.size + 1))
    8..=11 => @submit(procedure)
    12..=14 => {
      @save_procedure(@procedures.size)
      @submit(@procedures.size - 1)
    }
    15..=17 => @save_procedure(procedure)
    18 => @close(procedure)
    19..=20 => @try_to_empty_lists()
    21 => if not @rules.is_empty() { @save_rule_of_no_kind(@rng.below(@rules.size)) }
    else => {
      kill()
      start([])
    }
  }
}

fn Plant.expect_same_lists(self) {
  for attribute in plain.labels {
    items = @listed
      .filter((label, _) => label.attribute == attribute)
      .map((label, id) => Listed { id, name: label.name, point_count: @point_count(label) })
    expect @planner.get(plain.list_path(attribute)).json_at("items")
      == json.encode(items.sorted_by(item => item.id))
  }
}

fn Plant.rules_answering(self, answer: Bool?, point: ModelPoint) -> List<Asked> {
  @in_force().filter(rule => rule.answer(point) == answer).map(rule => Asked {
    id: rule.latest.id,
    version: rule.latest.version,
    name: rule.latest.name,
    method: methods[rule.method],
  })
}

fn Plant.expect_same_choices(self) {
  for at, point in @points {
    shown = @planner.get("/points/{at + 1}/methods")
    found =
      List.filled_by(methods.size, method => @findings([ModelStep { point_id: at + 1, method }]))
    var allowed = List<Text>()
    for method, name in methods {
      if found[method].is_empty() { allowed.push(name) }
    }

    expect shown.json_at("allowed") == json.encode(allowed)
    expect shown.json_at("rules") == json.encode(@rules_answering(true, point))
    expect shown.json_at("undecided") == json.encode(@rules_answering(none, point))
    expect json.decode<List<Text>>(shown.json_at("missing")).sorted()
      == found[0].undecided.flat_map(open => copy open.missing)

    (kind, reason) = (point.facts.kind(), point.reason_against(0) else "wrong_kind")
    expect shown.json_at("kind") == if kind == "unknown" { "null" } else { json.quote(kind) }
    expect shown.json_at("reason")
      == if reason == "wrong_kind" { "null" } else { json.quote(reason) }
  }
}

fn Plant.expect_same_procedures(self) {
  listed = @lead.get("/procedures")
  expect listed.int_at("items.size") == @procedures.size
  for at, procedure in @procedures {
    expect listed.text_at("items.{at}.status") == procedure.status
    shown = @lead.get("/procedures/{at + 1}")
    tags = List.filled_by(shown.int_at("steps.size"), step => shown.text_at("steps.{step}.tag"))
    expect tags
      == if procedure.status == "approved" {
        procedure.judged_tags
      } else {
        @tags_of(procedure.steps)
      }
  }
}

fn Plant.pass_the_night(edit self) {
  skip(18h)
  for at in 0..@procedures.size {
    if @procedures[at].status == "approved" and not @findings(@procedures[at].steps).is_empty() {
      id = @lead.get("/procedures/{at + 1}").int_at("judgement_id")
      @expect_judgement(@lead.get("/judgements/{id}"), at, "flagged")
    }
  }

  // A key lasts for a day.
  @repeat_submissions()
  @submitted_today.clear()
  skip(6h)
}

// Returns the kinds of judgement and refusal that came up.
fn work_for_four_days(seed: u64, has_renames: Bool = false) -> Set<Text> {
  var plant = Plant { lead: new_lead(), planner: new_planner(), rng: random.new(seed) }
  for at in 0..4 { plant.save_point(at) }
  plant.save_procedure(0)
  for _ in 0..4 {
    for turn in 1..=15 {
      plant.act()
      plant.repeat_submissions()
      if has_renames and turn % 5 == 0 { plant.try_to_rename_all() }
    }

    plant.expect_same_lists()
    plant.expect_same_choices()
    plant.expect_same_procedures()
    plant.pass_the_night()
    plant.expect_same_procedures()
  }

  for (path, body) in plant.records { expect plant.lead.get(path).body == body }
  for at, procedure in plant.procedures {
    expect plant.lead.get("/procedures/{at + 1}/judgements").int_at("items.size")
      == procedure.judgements
  }

  plant.seen
}

test "the server agrees with a plain model, on days that have every kind of judgement" {
  set_time_limit(120s)
  with_server(() => {
    seen = work_for_four_days(each(10, 26, 27))
    expect seen.keys().sorted() == [
      "approved", "energy_unknown", "flagged", "kind_needed", "mixed_energy", "point_in_use",
      "returned", "shortfall", "superseded", "undecided", "wrong_kind",
    ]
  })
}

test "the server agrees with a plain model, on any days" (seed: u64) {
  set_time_limit(120s)
  with_server(() => { _ = work_for_four_days(seed) })
}

test "the server agrees with a plain model, on days when renames rewrite rules and are refused" {
  set_time_limit(120s)
  with_server(() => {
    seen = work_for_four_days(19, has_renames: true)
    for kind in ["approved", "flagged", "held_by_rule", "rule_affected", "rule_renamed"] {
      expect seen.has(kind)
    }
  })
}

test "the server agrees with a plain model, on any days that have renames" (seed: u64) {
  set_time_limit(120s)
  with_server(() => { _ = work_for_four_days(seed, has_renames: true) })
}
