// The routes by which rules are read, and safety leads save them.
import error
import format
import json { Json }
import server/db { Page, Tx }
import server/http { Created, SignedIn }
import server/owned
import server/row
import server/verbs { Verbs }
import ./access { Areas, Media, SafetyLead }
import ./condition { Condition, ConditionText }
import ./lists { NameList }
import ./method { Kind, Method }
import ./preview { Cursors, Preview }
import ./rule { RuleKind }
import ./versions { Version, Wording }

pub fn add_routes(edit router: http.Router<Text>) {
  router.read("GET /rules", list_rules)
  router.read("GET /rules/:id", show_rule)
  router.query("GET /rules/:id/versions", list_versions)
  router.change("POST /rules", add_rule)
  router.change("PUT /rules/:id", change_rule)
}

// A submission tests every point against every rule, so this bounds its work.
const max_rules_in_force = 500

// ## Reading

fn list_rules(_: SignedIn<Text>, paging: owned.Wanted<100>) -> Page<Version> {
  db.page<Version>(versions.latest_rows(), "rule_id", paging.page())
}

fn show_rule(_: SignedIn<Text>, id: Int) -> Version {
  error.found(db.find<Version>(versions.latest_rows(), id))
}

fn list_versions(
  _: SignedIn<Text>,
  edit tx: Tx,
  id: Int,
  paging: owned.Wanted<100>,
) -> Page<Version> {
  _ = versions.latest_of(edit tx, id)
  tx.page<Version>(access.rule_versions().where("rule_id = {id}"), "version", paging.page())
}

// ## Saving

type Name = Text where 1 <= it.size <= 120, "must be 1 to 120 bytes"

data NewRule is Json { name: Name, condition: ConditionText, method: Method }

// `replaces_version` keeps two leads who edit at once from undoing each other's change unseen.
data Change is Json {
  replaces_version: Int,
  name: Name,
  condition: ConditionText,
  method: Method,
  kind: Kind? = none,
  is_retired: Bool = false,
}

data Saved is Json { rule: format.Flat<Version>, preview: Preview }

fn add_rule(lead: SafetyLead, edit tx: Tx, new: NewRule) -> Created<Saved> {
  wording = Wording {
    name: new.name,
    condition: condition.parse(new.condition),
    method: new.method,
  }

  check_names_are_listed(edit tx, wording)
  id = row.required(
    tx.execute_one<Int>(
      "insert into {access.rules_to_write(lead)} (created_at) values (now()) returning id"
    )
  )
  Created(save_version(lead, edit tx, id, 1, wording))
}

fn change_rule(lead: SafetyLead, edit tx: Tx, id: Int, change: Change) -> Saved {
  latest = versions.latest_of(edit tx, id)
  if latest.version != change.replaces_version {
    fail error.conflict("the latest version is {latest.version}", code: "stale_version")
  }

  check_kind(latest, change)
  wording = Wording {
    name: change.name,
    condition: condition.parse(change.condition),
    method: change.method,
    is_retired: change.is_retired,
  }

  check_names_are_listed(edit tx, wording)
  save_version(lead, edit tx, id, latest.version + 1, wording)
}

// A new version has its method's kind, and so stops protecting the other kind's points. For a rule
// of the kind `any`, the lead has to say that they mean it to.
fn check_kind(latest: Version, change: Change) {
  if change.kind is some(named) and named != change.method.kind() {
    fail error.with_field(error.bad_request("isn't the method's kind"), "kind")
  }

  if change.kind is none and latest.kind == :any {
    fail error.conflict("say whether this is a valve or an electrical rule", code: "kind_needed")
  }
}

fn save_version(lead: SafetyLead, edit tx: Tx, id: Int, version: Int, wording: Wording) -> Saved {
  others = row.required(
    tx.one<Int>("select count(*) from {versions.rows_in_force()} where rule_id <> {id}")
  )
  if not wording.is_retired and others >= max_rules_in_force {
    fail error.conflict("{max_rules_in_force} rules are in force already", code: "too_many_rules")
  }

  kind = RuleKind.for_method(wording.method)
  saved =
    row.required(tx.execute_one<Version>(versions.insertion(lead, id, version, kind, wording)))
  Saved { preview: preview.of_version(edit tx, saved, Cursors {}), rule: format.Flat(saved) }
}

// This isn't part of `condition.parse`, since a saved rule keeps its meaning whatever the lists
// become.
fn check_names_are_listed(edit tx: Tx, wording: Wording) {
  if wording.is_retired { return }
  check_list_has_names<Media>(edit tx, wording.condition)
  check_list_has_names<Areas>(edit tx, wording.condition)
}

fn check_list_has_names<L: NameList>(edit tx: Tx, wanted: Condition) {
  if lists.find_unlisted<L>(edit tx, wanted.exact_texts(L.attribute)) is some(name) {
    fail error.with_field(error.bad_request("isn't a listed {L.attribute}"), name)
  }
}
