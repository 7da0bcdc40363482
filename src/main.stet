// A registry of isolation points, and of the rules that say how each has to be isolated. Any number
// of copies can share the database.
//
// Settings: DATABASE_URL, HOST, PORT, HOSTS, TZ, ADMIN_NAME and ADMIN_PASSWORD.

import cores
import settings
import system
import zone { Zone }
import server/config
import server/db { Db }
import server/http
import server/members
import server/members_sql
import server/session
import server/session_sql
import ./access { Role }
import ./accounts
import ./choices
import ./database
import ./judgements
import ./lists
import ./preview
import ./procedures
import ./recheck
import ./registry
import ./renames
import ./rules
import ./submissions
import ./timing
import ./versions

// The claims on these two say what's recorded, and there's no other way to record a judgement.
claim never uses judgements.record except [judgements.submit, judgements.flag_unless_compliant]
claim never uses access.judgements_to_record except [judgements.record]
claim never uses access.procedures_to_judge except [judgements.record]

// A version takes a condition that has been checked. One that a lead wrote is checked against the
// lists too, and one that a rename wrote is checked against the points.
claim never uses access.rule_versions_to_write except [versions.insertion]
claim never uses versions.insertion except [rules.save_version, renames.save_renamed]
claim never uses renames.save_renamed except [renames.rename_in_rules]

claim before rules.save_version(_, _, _, _, saved) {
  any rules.check_names_are_listed(_, checked) returned _ { identical(checked, saved) }
}

fn add_routes(edit router: http.Router<Text>, plant_zone: Zone) {
  accounts.add_routes(edit router)
  lists.add_routes(edit router)
  renames.add_routes(edit router)
  registry.add_routes(edit router)
  rules.add_routes(edit router)
  preview.add_routes(edit router)
  procedures.add_routes(edit router)
  submissions.add_routes(edit router)
  judgements.add_routes(edit router)
  choices.add_routes(edit router)
  recheck.add_jobs(edit router, plant_zone)
  router.health("/healthz", () => true)
}

fn main() {
  host = settings.host("HOST") else "127.0.0.1"
  port = settings.port("PORT") else 8080
  plant_zone = zone.local(system.time_zone())
  http_config = http.Config {
    max_body: 65_536,
    staff_role: Role.admin.rank(),
    max_background_slice: timing.max_judging_time,
  }

  session.bearer_only()

  // Check the settings first, since a migration can't be undone.
  http_config.validate(host)

  // Transactions behave as if they ran one at a time, across all copies of the server. So what a
  // handler has checked is still true when it commits.
  var opened = db.open_from_settings(db.all_serializable())
  opened.idle_transaction_timeout = timing.max_judging_time
  opened.migrate<database.Migrations>()
  with Db = opened {
    members.add_admin_from_env("ADMIN_NAME", "ADMIN_PASSWORD", database.accounts, Role.admin.rank())
  }

  cores.each(config.core_count(port), _ => {
    with Db = opened, session.Sessions = session_sql.in_db() {
      http.serve(
        host,
        port,
        http_config,
        request => members_sql.identify_caller(request, database.accounts),
        http.json_errors,
        (edit router: http.Router<Text>) => add_routes(edit router, plant_zone),
      )
    }
  })
}
