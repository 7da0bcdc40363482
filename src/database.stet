// The tables, and the rules that the database itself keeps.
import server/db
import server/db_rules
import server/idempotency_sql
import server/jobs_sql
import server/members_sql
import server/session_sql

pub const accounts: members_sql.Accounts = members_sql.Accounts {}

pub type Migrations {}

// At startup the server runs any of these that it hasn't run before. To change a table, add a step
// at the end, and never edit one that has run.
pub Migrations is db.Schema {
  steps = [
    db.app_id("853b2148935ec7df"),
    members_sql.create_table,
    session_sql.create_table,
    idempotency_sql.create_table,
    db.step(
      "create_point",
      """
        create table point (
          id bigserial primary key,
          tag text not null,
          energy text,
          pressure_psi numeric(12, 2),
          voltage_v numeric(12, 2),
          temperature_f numeric(12, 2),
          medium text,
          area text);
        create unique index point_by_tag on point (lower(tag))
        """,
    ),
    db.step(
      "create_rule",
      """
        create table rule (id bigserial primary key, created_at timestamptz not null);
        create table rule_version (
          rule_id bigint not null references rule,
          version bigint not null,
          name text not null,
          condition text not null,
          method text not null,
          is_retired boolean not null,
          saved_by text not null references st_member,
          saved_at timestamptz not null default now(),
          primary key (rule_id, version))
        """,
    ),
    db_rules.on_update("rule_version_is_final", "rule_version", "false"),
    db_rules.on_delete("rule_version_is_kept", "rule_version", "false"),
    db.step(
      "create_procedure",
      """
        create table procedure (
          id bigserial primary key,
          title text not null,
          status text not null,
          written_by text not null references st_member);
        create index procedure_by_status on procedure (status, id);
        create table step (
          procedure_id bigint not null references procedure,
          position bigint not null,
          point_id bigint not null references point,
          method text not null,
          primary key (procedure_id, position),
          unique (procedure_id, point_id))
        """,
    ),
    db.step(
      "create_judgement",
      """
        create table judgement (
          id bigserial primary key,
          procedure_id bigint not null references procedure,
          outcome text not null,
          submitted_by text references st_member,
          judged_at timestamptz not null default now(),
          findings jsonb not null,
          constraint approval_has_no_findings check (
            outcome <> 'approved' or (findings -> 'shortfalls', findings -> 'undecided')
              is not distinct from ('[]'::jsonb, '[]'::jsonb)));
        create index judgement_by_procedure on judgement (procedure_id, id);
        alter table procedure add judgement_id bigint references judgement;
        create index procedure_by_judgement on procedure (judgement_id)
        """,
    ),
    db_rules.on_update("judgement_is_final", "judgement", "false"),
    db_rules.on_delete("judgement_is_kept", "judgement", "false"),
    db_rules.always(
      "status_is_as_judged",
      "procedure",
      """
        status in ('draft', 'closed') or exists (
          select 1 from judgement
          where judgement.id = procedure.judgement_id and judgement.procedure_id = procedure.id
            and judgement.outcome = procedure.status)
        """,
    ),
    // Steps are only ever replaced, and only in a draft.
    db_rules.on_update("step_is_final", "step", "false"),
    db_rules.on_insert(
      "step_is_added_to_draft",
      "step",
      "exists (select 1 from procedure where id = new.procedure_id and status = 'draft')",
    ),
    db_rules.on_delete(
      "step_is_taken_from_draft",
      "step",
      "exists (select 1 from procedure where id = old.procedure_id and status = 'draft')",
    ),
    jobs_sql.create_calls_table,
    db.step(
      "add_recheck",
      """
        alter table procedure add recheck_at timestamptz, add rechecked_at timestamptz;
        create index procedure_by_recheck on procedure (recheck_at, id) where recheck_at is not null
        """,
    ),
    // An approval can't pass to other steps than those that were judged.
    db_rules.always(
      "steps_are_as_judged",
      "procedure",
      """
        judgement_id is null or (
          select jsonb_build_array(
            jsonb_agg(step.point_id order by step.position),
            jsonb_agg(step.method order by step.position))
          from step where step.procedure_id = procedure.id
        ) = (
          select jsonb_build_array(
            jsonb_path_query_array(judgement.findings, '$.steps[*].point.id'),
            jsonb_path_query_array(judgement.findings, '$.steps[*].method'))
          from judgement where judgement.id = procedure.judgement_id)
        """,
    ),
    // Nor can it be brought back once a flag or a return has followed it.
    db_rules.always(
      "judgement_is_latest",
      "procedure",
      """
        not exists (
          select 1 from judgement
          where judgement.procedure_id = procedure.id and judgement.id > procedure.judgement_id)
        """,
    ),
    db_rules.on_update(
      "closed_is_final",
      "procedure",
      """
        old.status <> 'closed' or (new.status, new.title, new.written_by, new.judgement_id)
          is not distinct from (old.status, old.title, old.written_by, old.judgement_id)
        """,
    ),
    // Does what `point.as_seen` does to the labels that were saved without it. One that showed
    // nothing becomes unknown.
    db.step(
      "respell_labels",
      """
        create function label_as_seen(text) returns text language sql as $$
          select nullif(normalize(btrim(regexp_replace(
            regexp_replace($1,
              '[\\u0001-\\u0008\\u000e-\\u001f\\u007f-\\u0084\\u0086-\\u009f\\u00ad\\u034f\\u061c'
                || '\\u115f\\u1160\\u17b4\\u17b5\\u180b-\\u180f\\u200b-\\u200f\\u202a-\\u202e'
                || '\\u2060-\\u206f\\u3164\\ufe00-\\ufe0f\\ufeff\\uffa0\\ufff0-\\ufff8'
                || '\\U0001bca0-\\U0001bca3\\U0001d173-\\U0001d17a\\U000e0000-\\U000e0fff]',
              '', 'g'),
            '[\\u0009-\\u000d \\u0085\\u00a0\\u1680\\u2000-\\u200a\\u2028\\u2029\\u202f\\u205f\\u3000]+',
            ' ', 'g'))), '')
          $$;
        update point set medium = label_as_seen(medium), area = label_as_seen(area)
        where (medium, area) is distinct from (label_as_seen(medium), label_as_seen(area));
        drop function label_as_seen
        """,
    ),
    db.step(
      "create_lists",
      """
        create table medium (id bigserial primary key, name text not null unique);
        create table area (id bigserial primary key, name text not null unique)
        """,
    ),
    db.step(
      "index_point_by_medium",
      "create index concurrently if not exists point_by_medium on point (medium)",
    ),
    db.step(
      "index_point_by_area",
      "create index concurrently if not exists point_by_area on point (area)",
    ),
    // The lock keeps a build that's still serving from saving another name in between.
    db.step(
      "hold_points_to_lists",
      """
        lock table point in share row exclusive mode;
        insert into medium (name)
        select distinct medium from point where medium is not null order by medium
        on conflict do nothing;
        insert into area (name)
        select distinct area from point where area is not null order by area
        on conflict do nothing;
        alter table point
          add foreign key (medium) references medium (name),
          add foreign key (area) references area (name)
        """,
    ),
    db.step(
      "index_step_by_point",
      "create index concurrently if not exists step_by_point on step (point_id)",
    ),
    db.step("add_point_version", "alter table point add version bigint not null default 1"),
    db_rules.on_update("point_change_adds_version", "point", "new.version = old.version + 1"),
    // 10 is an admin's rank.
    db_rules.on_update(
      "an_admin_is_left",
      "st_member",
      "old.role <> 10 or exists (select 1 from st_member where role = 10 and not disabled)",
    ),
    // This is never validated, since earlier approvals have no such list. It also keeps an earlier
    // build from approving anything more.
    db.step(
      "approval_has_no_unsuited_step",
      """
        alter table judgement add constraint approval_has_no_unsuited_step check (
          outcome <> 'approved' or findings -> 'unsuited' is not distinct from '[]'::jsonb) not valid
        """,
    ),
    // The default is for the versions that an earlier build saved.
    db.step("add_rule_kind", "alter table rule_version add kind text not null default 'any'"),
    // This lets a rename put off these checks until its commit.
    db.step(
      "make_list_keys_deferrable",
      """
        alter table point alter constraint point_medium_fkey deferrable;
        alter table point alter constraint point_area_fkey deferrable
        """,
    ),
  ]
}
