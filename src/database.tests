// The rules that the database keeps, whatever a faulty route or another program sends it.
import sql
import server/scenarios { kill, start }
import server/test_db
import ./helpers {
  add_names, approved_procedure, database_accepts, high_pressure, new_lead, new_point, plan,
  put_rule, set_up_plant, skip, strictest, submit_saved, with_server, with_server_after,
}
import ./plain
import ./point

with scenarios

fn can_restore_first_approval() -> Bool {
  database_accepts("update procedure set status = 'approved', judgement_id = 1")
}

test "an old approval can't pass to the steps that replaced its own" {
  with_server(() => {
    (lead, planner) = set_up_plant()
    _ = new_point(lead, `{"tag":"ST-4","energy":"thermal"}`)
    _ = new_point(lead, `{"tag":"HV-103","energy":"hydraulic","pressure_psi":9000}`)
    strong: Str = "double_block_and_bleed"
    judged = plan([(1, strong), (2, "single_valve")])
    path = "/procedures/{planner.post("/procedures", judged).int_at("id")}"
    expect submit_saved(planner, path).text_at("outcome") == "approved"

    for other in [
      plan([(1, "single_valve"), (2, "single_valve")]),
      plan([(1, "single_valve"), (2, strong)]),
      plan([(2, strong), (1, "single_valve")]),
      plan([(1, strong), (3, "single_valve")]),
      plan([(1, strong), (2, "single_valve"), (3, "single_valve")]),
      plan([(1, strong)]),
    ] {
      expect planner.put(path, other).status() == 200
      expect not can_restore_first_approval()
      expect planner.get(path).text_at("status") == "draft"
    }

    // Nor can the steps be changed under a draft that still points to its approval.
    expect planner.put(path, judged).status() == 200
    expect database_accepts("update procedure set judgement_id = 1")
    expect not database_accepts("delete from step where point_id = 2")
    expect not database_accepts("insert into step values (1, 2, 3, 'single_valve')")
  })
}

test "an old approval can't lift a flag" {
  with_server(() => {
    (lead, planner) = set_up_plant()
    path = approved_procedure(planner, 1, "double_block_and_bleed")
    _ = put_rule(lead, 1, 1, high_pressure, strictest)
    skip(17h)
    expect not can_restore_first_approval()
    expect planner.get(path).text_at("status") == "flagged"
  })
}

const copy_as_approval: sql.Sql =
  "insert into judgement (procedure_id, outcome, findings) select 1, 'approved', findings"

test "a new approval has to list its unsuited steps, and have none" {
  with_server(() => {
    (_, planner) = set_up_plant()
    path = helpers.new_procedure(planner, [(1, "racked_out")])
    expect submit_saved(planner, path).text_at("unsuited.0.reason") == "wrong_kind"
    _ = planner.put(path, plan([(1, "racked_out")]))
    expect not database_accepts("{copy_as_approval} from judgement")
    expect not database_accepts("{copy_as_approval} - 'unsuited' from judgement")
    expect database_accepts("{copy_as_approval} || '\{\"unsuited\": []}' from judgement")
  })
}

test "a closed procedure can't be opened again, or retitled" {
  with_server(() => {
    (_, planner) = set_up_plant()
    _ = planner.post("{approved_procedure(planner, 1, "double_block_and_bleed")}/close", "")
    expect not can_restore_first_approval()
    expect not database_accepts("update procedure set status = 'draft'")
    expect not database_accepts("update procedure set title = 'Another title'")
    expect not database_accepts("update procedure set judgement_id = null")
  })
}

test "no table's history can be wiped out in one go" {
  with_server(() => {
    (lead, planner) = set_up_plant()
    path = approved_procedure(planner, 1, "double_block_and_bleed")
    before = [lead.get(path).body, lead.get("/judgements/1").body, lead.get("/rules").body]
    expect not database_accepts("truncate rule_version")
    expect not database_accepts("truncate step")
    expect not database_accepts("truncate judgement cascade")
    expect [lead.get(path).body, lead.get("/judgements/1").body, lead.get("/rules").body] == before
  })
}

test "a point can't have a medium or an area that isn't listed" {
  with_server(() => {
    lead = new_lead()
    add_names(lead, "/media", ["steam"])
    add_names(lead, "/areas", ["yard"])
    expect database_accepts("insert into point (tag, medium, area) values ('A', 'steam', 'yard')")
    expect not database_accepts("insert into point (tag, medium) values ('B', 'yard')")
    expect not database_accepts("insert into point (tag, area) values ('B', 'steam')")
    expect not database_accepts("delete from medium")
    expect not database_accepts("update area set name = 'dock'")
  })
}

test "a point can't be changed without adding one to its version" {
  with_server(() => {
    _ = set_up_plant()
    expect not database_accepts("update point set pressure_psi = 100")
    expect not database_accepts("update point set pressure_psi = 100, version = 3")
    expect database_accepts("update point set pressure_psi = 100, version = 2")
    expect not database_accepts("update point set version = 1")
  })
}

test "the last admin who isn't disabled can't be disabled or demoted" {
  with_server(() => {
    _ = helpers.new_member("ada", "admin")
    expect not database_accepts("update st_member set disabled = true")
    expect database_accepts("update st_member set disabled = true where name = 'ada'")
    expect not database_accepts("update st_member set disabled = true where name = 'admin'")
    expect not database_accepts("update st_member set role = 2 where name = 'admin'")
  })
}

test "names that an earlier build saved are respelled as new ones are" {
  // Each space and unseen character, with those on either side of it.
  near = (plain.spaces + plain.unseen).flat_map(c => [Int(c) - 1, Int(c), Int(c) + 1])
  codes = Set.of(near).keys().filter(code => code > 0)
  old_points: sql.Sql = """
    insert into point (tag, medium, area)
    select code, 'e' || chr(code) || chr(769) || ' ' || chr(code) || ' b', chr(code)
    from unnest({codes}::int8[]::int[]) code
    """

  with_server_after(:before_respelling, old_points, () => {
    saved = test_db.rows("select tag, medium, area from point order by id")
    expect saved.size == codes.size
    for at, code in codes {
      c = Char.of(u32(code)) else panic("none of these is a surrogate")
      area = point.respelled("{c}")
      expect saved[at][1] == point.respelled("e{c}\u{301} {c} b")
      expect saved[at][2] == if area.is_empty() { none } else { some(area) }
    }
  })
}
