// The routes for rules. A rule is a series of versions, of which the latest applies.
import error
import format
import json { Json }
import sql { Row }
import server/db { Page, Tx }
import server/http { Created, SignedIn }
import server/owned
import server/row
import server/row_ids { Id }
import server/verbs { Verbs }
import ./access { Areas, Media, Rules, RuleVersions, SafetyLead }
import ./condition { Condition, Rename }
import ./lists { NameList }
import ./method { Kind, Method }
import ./preview { Cursors, Preview }
import ./rule { Citation, Rule, RuleKind, usual_reach }

pub fn add_routes(edit router: http.Router<Text>) {
  router.read("GET /rules", list_rules)
  router.read("GET /rules/:id", show_rule)
  router.query("GET /rules/:id/versions", list_versions)
  router.query("GET /rules/:id/preview", preview_rule)
  router.query("GET /preview", preview_condition)
  router.change("POST /rules", add_rule)
  router.change("PUT /rules/:id", change_rule)
}

// A submission tests every point against every rule, so this bounds its work.
const max_rules_in_force = 500

data Version {
  id: Id<Rules>,
  version: Int,
  name: Text,
  condition: Text,
  method: Method,
  kind: RuleKind,
  is_retired: Bool,
  saved_by: Text,
  saved_at: Moment,
}

Version is Json

Version is Row {
  id as "rule_id"
  keyed_by = ["rule_id"]
}

fn latest_versions() -> sql.Rows<RuleVersions> {
  access.rule_versions().where("""
    not exists (
      select 1 from {access.rule_versions()} later
      where later.rule_id = rule_version.rule_id and later.version > rule_version.version)
    """)
}

fn versions_in_force() -> sql.Rows<RuleVersions> { latest_versions().where("not is_retired") }

// ## Reading

// The rule demands this version's method, where this version's condition says, and cites it.
spec fn is_rule_of(rule: Rule, saved: Version) -> Bool {
  rule.citation.id == saved.id
    and rule.citation.version == saved.version
    and rule.citation.name == saved.name
    and rule.method == saved.method
    and rule.kind == saved.kind
    and identical(rule.condition, saved.parsed_condition())
}

pub fn in_force(edit tx: Tx) -> List<Rule> {
  // No version that the query finds is left out.
  claim if succeeds {
    any Tx.all<Version>(_, _) returned versions {
      result.size == versions.size and every at, saved in versions { is_rule_of(result[at], saved) }
    }
  }

  tx.all<Version>("select * from {versions_in_force()} order by rule_id").map(as_rule)
}

fn as_rule(saved: Version) -> Rule {
  Rule {
    citation: Citation { id: saved.id, version: saved.version, name: saved.name },
    condition: saved.parsed_condition(),
    method: saved.method,
    kind: saved.kind,
  }
}

fn list_rules(_: SignedIn<Text>, paging: owned.Wanted<100>) -> Page<Version> {
  db.page<Version>(latest_versions(), "rule_id", paging.page())
}

fn show_rule(_: SignedIn<Text>, id: Int) -> Version {
  error.found(db.find<Version>(latest_versions(), id))
}

fn list_versions(
  _: SignedIn<Text>,
  edit tx: Tx,
  id: Int,
  paging: owned.Wanted<100>,
) -> Page<Version> {
  _ = error.found(tx.find<Version>(latest_versions(), id))
  tx.page<Version>(access.rule_versions().where("rule_id = {id}"), "version", paging.page())
}

// ## Saving

type Name = Text where 1 <= it.size <= 120, "must be 1 to 120 bytes"
type ConditionText = Text where it.size <= 1000, "must be up to 1,000 bytes"

data NewRule is Json { name: Name, condition: ConditionText, method: Method }

// `replaces_version` keeps two leads who edit at once from undoing each other's change unseen.
data Change is Json {
  replaces_version: Int,
  name: Name,
  condition: ConditionText,
  method: Method,
  kind: Kind? = none,
  is_retired: Bool = false,
}

// What a new version says. It holds a Condition, so it can't be saved until that's been checked.
data Wording { name: Text, condition: Condition, method: Method, is_retired: Bool = false }

data Saved is Json { rule: format.Flat<Version>, preview: Preview }

fn add_rule(lead: SafetyLead, edit tx: Tx, new: NewRule) -> Created<Saved> {
  wording = Wording {
    name: new.name,
    condition: condition.parse(new.condition),
    method: new.method,
  }

  check_names_are_listed(edit tx, wording)
  id = row.required(
    tx.execute_one<Int>(
      "insert into {access.rules_to_write(lead)} (created_at) values (now()) returning id"
    )
  )
  Created(save_version(lead, edit tx, id, 1, wording))
}

fn change_rule(lead: SafetyLead, edit tx: Tx, id: Int, change: Change) -> Saved {
  latest = error.found(tx.find<Version>(latest_versions(), id))
  if latest.version != change.replaces_version {
    fail error.conflict("the latest version is {latest.version}", code: "stale_version")
  }

  check_kind(latest, change)
  wording = Wording {
    name: change.name,
    condition: condition.parse(change.condition),
    method: change.method,
    is_retired: change.is_retired,
  }

  check_names_are_listed(edit tx, wording)
  save_version(lead, edit tx, id, latest.version + 1, wording)
}

// A new version has its method's kind, and so stops protecting the other kind's points. For a rule
// of the kind `any`, the lead has to say that they mean it to.
fn check_kind(latest: Version, change: Change) {
  if change.kind is some(named) and named != change.method.kind() {
    fail error.with_field(error.bad_request("isn't the method's kind"), "kind")
  }

  if change.kind is none and latest.kind == :any {
    fail error.conflict("say whether this is a valve or an electrical rule", code: "kind_needed")
  }
}

fn save_version(lead: SafetyLead, edit tx: Tx, id: Int, version: Int, wording: Wording) -> Saved {
  others =
    row.required(tx.one<Int>("select count(*) from {versions_in_force()} where rule_id <> {id}"))
  if not wording.is_retired and others >= max_rules_in_force {
    fail error.conflict("{max_rules_in_force} rules are in force already", code: "too_many_rules")
  }

  kind = RuleKind.for_method(wording.method)
  saved = row.required(tx.execute_one<Version>("""
    insert into {access.rule_versions_to_write(lead)}
      (rule_id, version, name, condition, method, kind, is_retired, saved_by)
    values ({id}, {version}, {wording.name}, {wording.condition.text}, {wording.method}, {kind},
      {wording.is_retired}, {lead.id})
    returning *
    """))
  Saved { preview: saved.preview(edit tx, Cursors {}), rule: format.Flat(saved) }
}

// This isn't part of `condition.parse`, since a saved rule keeps its meaning whatever the lists
// become.
fn check_names_are_listed(edit tx: Tx, wording: Wording) {
  if wording.is_retired { return }
  check_list_has_names<Media>(edit tx, wording.condition)
  check_list_has_names<Areas>(edit tx, wording.condition)
}

fn check_list_has_names<L: NameList>(edit tx: Tx, wanted: Condition) {
  if lists.find_unlisted<L>(edit tx, wanted.exact_texts(L.attribute)) is some(name) {
    fail error.with_field(error.bad_request("isn't a listed {L.attribute}"), name)
  }
}

// ## Renames

// Gives a new version to each rule in force that compares with the old name. Fails with a 409 at
// the first rule that the rename would affect, whether or not that one has the name.
pub fn follow_rename(lead: SafetyLead, edit tx: Tx, rename: Rename) {
  // What's saved is within the limit, and was tried against the version that it follows.
  claim before save_renamed(_, _, replaced, saved) {
    saved.text.size <= 1000
      and last preview.changes_an_answer(_, tried, earlier, later) returned false
      and tried == rename
      and earlier.text == replaced.condition
      and identical(later, saved)
  }

  for latest in tx.all<Version>("select * from {versions_in_force()} order by rule_id") {
    // One that can't be read is undecided for every point, whatever its names are.
    before = latest.parsed_condition() else continue
    text = ConditionText.of(before.text_after(rename) else before.text)
      else fail affected(latest, "would have a condition of over 1,000 bytes")
    after = condition.parse(text)
    if preview.changes_an_answer(edit tx, rename, before, after) {
      fail affected(latest, "would have a different answer for a point")
    }

    if after.text != before.text { save_renamed(lead, edit tx, latest, after) }
  }
}

// This keeps the kind, since a rule of the kind `any` would otherwise stop protecting electrical
// points. Nor are its other names checked, since they may have left their lists.
fn save_renamed(lead: SafetyLead, edit tx: Tx, latest: Version, renamed: Condition) {
  tx.execute("""
    insert into {access.rule_versions_to_write(lead)}
      (rule_id, version, name, condition, method, kind, is_retired, saved_by)
    values ({latest.id}, {latest.version + 1}, {latest.name}, {renamed.text}, {latest.method},
      {latest.kind}, false, {lead.id})
    """)
}

fn affected(rule: Version, reason: error.Sentence) -> error.Error {
  error.with_field(error.conflict("rule {rule.id} {reason}", code: "rule_affected"), rule.name)
}

// ## Previews

fn preview_rule(_: SignedIn<Text>, edit tx: Tx, id: Int, cursors: Cursors) -> Preview {
  error.found(tx.find<Version>(latest_versions(), id)).preview(edit tx, cursors)
}

data Trial is http.Query { condition: ConditionText, kind: Kind? = none }

// Lets a lead try a condition before saving it.
fn preview_condition(_: SignedIn<Text>, edit tx: Tx, trial: Trial, cursors: Cursors) -> Preview {
  wanted = condition.parse(trial.condition)
  kind = trial.kind else return preview.of_condition(edit tx, wanted, cursors)
  preview.of_rule(edit tx, wanted, point_kind => usual_reach(kind, point_kind), cursors)
}

// A retired rule covers nothing.
fn Version.preview(self, edit tx: Tx, cursors: Cursors) -> Preview {
  if @is_retired {
    return preview.of_condition(edit tx, condition.parse("false"), cursors)
  }

  rule = as_rule(self)
  readable = rule.condition else return preview.all_undecided(edit tx, cursors)
  preview.of_rule(edit tx, readable, point_kind => rule.reach(point_kind), cursors)
}

// It was parsed before it was saved, but that may have been by an earlier build.
fn Version.parsed_condition(self) -> Condition? {
  claim if result is some(parsed) { parsed.text == @condition }
  claim if condition.parse(@condition) returns parsed { identical(result, some(parsed)) }

  condition.parse(@condition) catch _ { return none }
}
