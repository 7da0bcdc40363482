// How rules are kept. A rule is a series of versions, of which the latest applies.
import error
import json { Json }
import sql { Row }
import server/db { Tx }
import server/row_ids { Id }
import ./access { Rules, RuleVersions, SafetyLead }
import ./condition { Condition }
import ./method { Method }
import ./rule { Citation, Rule, RuleKind }

pub data Version {
  id: Id<Rules>,
  version: Int,
  name: Text,
  condition: Text,
  method: Method,
  kind: RuleKind,
  is_retired: Bool,
  saved_by: Text,
  saved_at: Moment,
}

pub Version is Json

pub Version is Row {
  id as "rule_id"
  keyed_by = ["rule_id"]
}

// ## Reading

pub fn latest_rows() -> sql.Rows<RuleVersions> {
  access.rule_versions().where("""
    not exists (
      select 1 from {access.rule_versions()} later
      where later.rule_id = rule_version.rule_id and later.version > rule_version.version)
    """)
}

pub fn rows_in_force() -> sql.Rows<RuleVersions> { latest_rows().where("not is_retired") }

// Fails with a 404 if there's no such rule.
pub fn latest_of(edit tx: Tx, rule_id: Int) -> Version {
  error.found(tx.find<Version>(latest_rows(), rule_id))
}

pub fn in_force(edit tx: Tx) -> List<Version> {
  tx.all<Version>("select * from {rows_in_force()} order by rule_id")
}

// The rule demands this version's method, where this version's condition says, and cites it.
spec fn is_rule_of(rule: Rule, saved: Version) -> Bool {
  rule.citation.id == saved.id
    and rule.citation.version == saved.version
    and rule.citation.name == saved.name
    and rule.method == saved.method
    and rule.kind == saved.kind
    and identical(rule.condition, saved.parsed_condition())
}

pub fn rules_in_force(edit tx: Tx) -> List<Rule> {
  // No version that the query finds is left out.
  claim if succeeds {
    any Tx.all<Version>(_, _) returned versions {
      result.size == versions.size and every at, saved in versions { is_rule_of(result[at], saved) }
    }
  }

  in_force(edit tx).map(saved => saved.as_rule())
}

pub fn Version.as_rule(self) -> Rule {
  Rule {
    citation: Citation { id: @id, version: @version, name: @name },
    condition: @parsed_condition(),
    method: @method,
    kind: @kind,
  }
}

// It was parsed before it was saved, but that may have been by an earlier build.
pub fn Version.parsed_condition(self) -> Condition? {
  claim if result is some(parsed) { parsed.text == @condition }
  claim if condition.parse(@condition) returns parsed { identical(result, some(parsed)) }

  condition.parse(@condition) catch _ { return none }
}

// ## Writing

// What a new version says. It holds a Condition, so it can't be saved until that's been checked.
pub data Wording { name: Text, condition: Condition, method: Method, is_retired: Bool = false }

// Returns the statement that adds a version. A lead's save reads the row that it returns, and a
// rename queues one for each rule without waiting.
pub fn insertion<R: Row>(
  lead: SafetyLead,
  rule_id: Int,
  version: Int,
  kind: RuleKind,
  wording: Wording,
) -> sql.Statement<R> {
  """
    insert into {access.rule_versions_to_write(lead)}
      (rule_id, version, name, condition, method, kind, is_retired, saved_by)
    values ({rule_id}, {version}, {wording.name}, {wording.condition.text}, {wording.method},
      {kind}, {wording.is_retired}, {lead.id})
    returning *
    """
}
