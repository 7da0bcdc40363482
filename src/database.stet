// The tables, and the rules that the database itself keeps.
import server/db
import server/idempotency_sql
import server/members_sql
import server/session_sql

pub const accounts: members_sql.Accounts = members_sql.Accounts {}

pub type Migrations {}

// At startup the server runs any of these that it hasn't run before. To change a table, add a step
// at the end, and never edit one that has run.
pub Migrations is db.Schema {
  steps = [
    db.app_id("853b2148935ec7df"),
    members_sql.create_table,
    session_sql.create_table,
    idempotency_sql.create_table,
    db.step(
      "create_point",
      """
        create table point (
          id bigserial primary key,
          tag text not null,
          energy text,
          pressure_psi numeric(12, 2),
          voltage_v numeric(12, 2),
          temperature_f numeric(12, 2),
          medium text,
          area text);
        create unique index point_by_tag on point (lower(tag))
        """,
    ),
  ]
}
