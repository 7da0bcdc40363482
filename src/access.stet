// Who is calling, and which rows they may reach. A statement takes each table from a function here,
// and one that returns rows to write asks for the caller who may write them.
import error
import json { Json }
import sql
import server/http { SignedIn, Staff }
import server/members
import server/row_ids
import server/tables
import server/verbs

// ## Callers

// Each account has one role. Everyone may read, and no role includes another's right to write.
pub type Role = crew | planner | safety_lead | admin
pub Role is Json

// server/members saves a role as this number, so it can't change.
pub table Role.rank(self) -> Int {
  :crew        => 0
  :planner     => 1
  :safety_lead => 2
  :admin       => 10
}

claim every a: Role, b: Role {
  if a.rank() == b.rank() { a == b }
}

expect Role.all.map(role => role.rank()) == [0, 1, 2, 10]

pub fn role_with_rank(rank: Int) -> Role {
  Role.all.first_where(role => role.rank() == rank) else panic("only a Role's rank is ever saved")
}

fn check_role(caller: SignedIn<Text>, role: Role) {
  claim succeeds == (caller.role == role.rank())

  if caller.role != role.rank() { fail error.forbidden("only a {role} may do that") }
}

// The roles that a caller's type refuses, so that a review sees when a route lets another in.
fn roles_other_than(role: Role) -> List<Str> {
  Role.all.filter(other => other != role).map(other => other.name)
}

pub check SafetyLead { pub id: Text }

pub SafetyLead is verbs.Caller<Text> {
  checks = roles_other_than(:safety_lead)

  fn admit(take by: SignedIn<Text>, _given: (), edit _tx: verbs.NoDatabase) -> SafetyLead {
    claim succeeds == (by.role == Role.safety_lead.rank())
    claim if succeeds { result.id == by.id }

    check_role(by, :safety_lead)
    SafetyLead { id: by.id }
  }
}

pub check Planner { pub id: Text }

pub Planner is verbs.Caller<Text> {
  checks = roles_other_than(:planner)

  fn admit(take by: SignedIn<Text>, _given: (), edit _tx: verbs.NoDatabase) -> Planner {
    claim succeeds == (by.role == Role.planner.rank())
    claim if succeeds { result.id == by.id }

    check_role(by, :planner)
    Planner { id: by.id }
  }
}

// An admin may change the access of any account but their own. `members.as_staff` would also refuse
// other admins. That a change still leaves an admin is one of the database's rules.
pub fn permission_over(admin: Staff<Text>, account_id: Str) -> members.Permission {
  claim succeeds == (account_id != admin.id)

  if account_id == admin.id {
    fail error.forbidden("an admin can't change their own access", code: "outranked")
  }

  members.allowed_by_app()
}

// ## Tables
// There's one plant, so whoever is signed in may read all of these.

pub type Points {}
Points is tables.Shared { name = "point" }

pub Points is row_ids.Table {
  Key = Int
  fn column() -> row_ids.Column { Points.whole().ids_in("id") }
}

pub fn points() -> sql.Rows<Points> { Points.rows().read_only() }
pub fn points_to_write(_: SafetyLead) -> sql.Writable<Points, sql.Everyone> { Points.rows() }

pub type Media {}
Media is tables.Shared { name = "medium" }

pub Media is row_ids.Table {
  Key = Int
  fn column() -> row_ids.Column { Media.whole().ids_in("id") }
}

pub fn media() -> sql.Rows<Media> { Media.rows().read_only() }
pub fn media_to_write(_: SafetyLead) -> sql.Writable<Media, sql.Everyone> { Media.rows() }

pub type Areas {}
Areas is tables.Shared { name = "area" }

pub Areas is row_ids.Table {
  Key = Int
  fn column() -> row_ids.Column { Areas.whole().ids_in("id") }
}

pub fn areas() -> sql.Rows<Areas> { Areas.rows().read_only() }
pub fn areas_to_write(_: SafetyLead) -> sql.Writable<Areas, sql.Everyone> { Areas.rows() }

pub type Rules {}
Rules is tables.Shared { name = "rule" }

pub Rules is row_ids.Table {
  Key = Int
  fn column() -> row_ids.Column { Rules.whole().ids_in("id") }
}

pub type RuleVersions {}
RuleVersions is tables.Shared { name = "rule_version" }

pub fn rule_versions() -> sql.Rows<RuleVersions> { RuleVersions.rows().read_only() }
pub fn rules_to_write(_: SafetyLead) -> sql.Writable<Rules, sql.Everyone> { Rules.rows() }

pub fn rule_versions_to_write(_: SafetyLead) -> sql.Writable<RuleVersions, sql.Everyone> {
  RuleVersions.rows()
}

pub type Procedures {}
Procedures is tables.Shared { name = "procedure" }

pub Procedures is row_ids.Table {
  Key = Int
  fn column() -> row_ids.Column { Procedures.whole().ids_in("id") }
}

pub type Steps {}
Steps is tables.Shared { name = "step" }

pub fn procedures() -> sql.Rows<Procedures> { Procedures.rows().read_only() }
pub fn steps() -> sql.Rows<Steps> { Steps.rows().read_only() }

pub fn procedures_to_write(_: Planner) -> sql.Writable<Procedures, sql.Everyone> {
  Procedures.rows()
}

pub fn steps_to_write(_: Planner) -> sql.Writable<Steps, sql.Everyone> { Steps.rows() }

pub type Judgements {}
Judgements is tables.Shared { name = "judgement" }

pub Judgements is row_ids.Table {
  Key = Int
  fn column() -> row_ids.Column { Judgements.whole().ids_in("id") }
}

pub fn judgements() -> sql.Rows<Judgements> { Judgements.rows().read_only() }

// These ask for no caller, so package.stet says which module may use each.
pub fn judgements_to_record() -> sql.Writable<Judgements, sql.Everyone> { Judgements.rows() }
pub fn procedures_to_judge() -> sql.Writable<Procedures, sql.Everyone> { Procedures.rows() }
pub fn procedures_to_recheck() -> sql.Writable<Procedures, sql.Everyone> { Procedures.rows() }
