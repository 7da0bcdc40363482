// The tables, and the rules that the database itself keeps.
import server/db
import server/db_rules
import server/idempotency_sql
import server/members_sql
import server/session_sql

pub const accounts: members_sql.Accounts = members_sql.Accounts {}

pub type Migrations {}

// At startup the server runs any of these that it hasn't run before. To change a table, add a step
// at the end, and never edit one that has run.
pub Migrations is db.Schema {
  steps = [
    db.app_id("853b2148935ec7df"),
    members_sql.create_table,
    session_sql.create_table,
    idempotency_sql.create_table,
    db.step(
      "create_point",
      """
        create table point (
          id bigserial primary key,
          tag text not null,
          energy text,
          pressure_psi numeric(12, 2),
          voltage_v numeric(12, 2),
          temperature_f numeric(12, 2),
          medium text,
          area text);
        create unique index point_by_tag on point (lower(tag))
        """,
    ),
    db.step(
      "create_rule",
      """
        create table rule (id bigserial primary key, created_at timestamptz not null);
        create table rule_version (
          rule_id bigint not null references rule,
          version bigint not null,
          name text not null,
          condition text not null,
          method text not null,
          is_retired boolean not null,
          saved_by text not null references st_member,
          saved_at timestamptz not null default now(),
          primary key (rule_id, version))
        """,
    ),
    db_rules.on_update("rule_version_is_final", "rule_version", "false"),
    db_rules.on_delete("rule_version_is_kept", "rule_version", "false"),
    db.step(
      "create_procedure",
      """
        create table procedure (
          id bigserial primary key,
          title text not null,
          status text not null,
          written_by text not null references st_member);
        create index procedure_by_status on procedure (status, id);
        create table step (
          procedure_id bigint not null references procedure,
          position bigint not null,
          point_id bigint not null references point,
          method text not null,
          primary key (procedure_id, position),
          unique (procedure_id, point_id))
        """,
    ),
  ]
}
