// Starts the server on what earlier builds wrote.
import json
import sql
import server/scenarios
import ./helpers {
  is_bad_field, is_conflict, new_lead, new_planner, new_procedure, post_name, put_name, put_point,
  put_rule, skip, submit_new, submit_saved, with_server_after,
}

with scenarios

test "each list starts with the names that the points have" {
  points: sql.Sql = """
    insert into point (tag, medium, area)
    values ('A', 'steam', null), ('B', 'steam', 'yard'), ('C', 'stem', 'steam'), ('D', null, null)
    """

  with_server_after(:before_lists, points, () => {
    lead = new_lead()
    expect lead.get("/media").json_at("items")
      == `[{"id":1,"name":"steam","point_count":2},{"id":2,"name":"stem","point_count":1}]`
    expect lead.get("/areas").json_at("items")
      == `[{"id":1,"name":"steam","point_count":1},{"id":2,"name":"yard","point_count":1}]`
  })
}

// The builds that had no lists let any tag change. HV-101 was approved, and then given another tag
// and an energy.
const retagged_plant: sql.Sql = """
  insert into st_member (id, name, login_name, stamp) values ('m1', 'mel', 'mel', '');
  insert into point (tag, energy, medium)
  values ('HV-999', 'thermal', 'steam'), ('HV-102', null, 'steam'), ('HV-103', null, 'stem');
  insert into rule (created_at) values (now());
  insert into rule_version (rule_id, version, name, condition, method, is_retired, saved_by)
  values (1, 1, 'Sour gas', 'medium = "h2s"', 'double_block_and_bleed', false, 'm1');
  insert into procedure (title, status, written_by) values ('Replace the seal', 'draft', 'm1');
  insert into step values (1, 0, 1, 'single_valve');
  set constraints all immediate;
  set constraints all deferred;
  insert into judgement (procedure_id, outcome, submitted_by, judged_at, findings)
  values (1, 'approved', 'm1', '2027-02-01T12:00:00Z', '
    \{"shortfalls": [], "undecided": [], "judged_by": [\{"id": 1, "version": 1, "name": "Sour gas"}],
      "steps": [\{"method": "single_valve", "point": \{"id": 1, "tag": "HV-101", "energy": null,
        "pressure_psi": null, "voltage_v": null, "temperature_f": null, "medium": "steam",
        "area": null}}]}');
  update procedure set status = 'approved', judgement_id = 1
  """

test "an approval whose point was given another tag still shows the one that was approved" {
  with_server_after(:before_lists, retagged_plant, () => {
    lead = new_lead()
    for _ in 0..2 {
      shown = lead.get("/procedures/1")
      expect shown.text_at("status") == "approved"
      expect shown.json_at("steps") == `[{"point_id":1,"tag":"HV-101","method":"single_valve"}]`
      skip(24h)
    }
  })
}

test "an earlier build's judgement reads back as it did, and its rule is still in force" {
  with_server_after(:before_lists, retagged_plant, () => {
    (lead, planner) = (new_lead(), new_planner())
    expect lead.get("/judgements/1").body
      == `{"id":1,"procedure_id":1,"outcome":"approved","submitted_by":"m1",`
        + `"judged_at":"2027-02-01T12:00:00.000Z","shortfalls":[],"undecided":[],`
        + `"steps":[{"point":{"id":1,"tag":"HV-101","energy":null,"pressure_psi":null,`
        + `"voltage_v":null,"temperature_f":null,"medium":"steam","area":null},`
        + `"method":"single_valve"}],"judged_by":[{"id":1,"version":1,"name":"Sour gas"}]}`
    expect lead.get("/media").int_at("items.size") == 2
    expect lead.get("/areas").int_at("items.size") == 0

    helpers.add_names(lead, "/media", ["h2s"])
    id = helpers.new_point(lead, `{"tag":"G-1","energy":"chemical","medium":"h2s"}`)
    returned = submit_new(planner, [(id, "single_valve")])
    expect returned.text_at("shortfalls.0.rules.0.name") == "Sour gas"
  })
}

test "an earlier build's points have version 1, and a retagged one's attributes can still change" {
  with_server_after(:before_lists, retagged_plant, () => {
    lead = new_lead()
    for at in 0..3 { expect lead.get("/points").int_at("items.{at}.version") == 1 }
    expect put_point(lead, 1, 1, `{"tag":"HV-998"}`).text_at("code") == "point_in_use"
    expect put_point(lead, 1, 1, `{"tag":"HV-999","voltage_v":0}`).int_at("version") == 2
  })
}

test "an earlier build's rule has the kind any, and its next version has its method's" {
  with_server_after(:before_lists, retagged_plant, () => {
    lead = new_lead()
    expect lead.get("/rules/1").text_at("kind") == "any"
    (method, kind) = each(("double_block", "valve"), ("racked_out", "electrical"))
    expect put_rule(lead, 1, 1, "true", method, kind: kind).text_at("kind") == kind
    expect lead.get("/rules/1/versions").text_at("items.0.kind") == "any"
  })
}

// The last build that had no kinds approved a breaker with a valve's method.
const plant_without_kinds: sql.Sql = """
  insert into st_member (id, name, login_name, stamp) values ('m1', 'mel', 'mel', '');
  insert into point (tag, energy, voltage_v, temperature_f) values
    ('B-1', 'electrical', 4160, null), ('B-2', 'electrical', 480, null), ('V-1', 'thermal', null, 450);
  insert into rule (created_at) values (now());
  insert into rule_version (rule_id, version, name, condition, method, is_retired, saved_by)
  values (1, 1, 'Old', 'energy = "electrical" and voltage_v > 600', 'double_block', false, 'm1');
  insert into procedure (title, status, written_by)
  values ('Breaker', 'draft', 'm1'), ('Valve', 'draft', 'm1');
  insert into step values (1, 0, 1, 'double_block'), (2, 0, 3, 'single_valve');
  set constraints all immediate;
  set constraints all deferred;
  insert into judgement (procedure_id, outcome, submitted_by, judged_at, findings)
  select procedure_id, 'approved', 'm1', '2027-02-01T12:00:00Z', jsonb_build_object('steps',
    jsonb_build_array(jsonb_build_object('point', to_jsonb(point) - 'version', 'method', method)))
    || '\{"shortfalls": [], "undecided": [], "judged_by": [\{"id": 1, "version": 1, "name": "Old"}]}'
  from step join point on point.id = step.point_id order by procedure_id;
  update procedure set status = 'approved', judgement_id = id
  """

test "judgements from before there were kinds read back as they did, even after the night" {
  with_server_after(:before_kinds, plant_without_kinds, () => {
    lead = new_lead()
    (approved, judged_by) = (
      `"outcome":"approved","submitted_by":"m1","judged_at":"2027-02-01T12:00:00.000Z",`
        + `"shortfalls":[],"undecided":[],`,
      `"judged_by":[{"id":1,"version":1,"name":"Old"}]}`,
    )
    for _ in 0..2 {
      expect lead.get("/judgements/1").body
        == `{"id":1,"procedure_id":1,`
          + approved
          + `"steps":[{"point":{"id":1,"tag":"B-1","energy":"electrical","pressure_psi":null,`
          + `"voltage_v":4160.00,"temperature_f":null,"medium":null,"area":null},`
          + `"method":"double_block"}],`
          + judged_by
      expect lead.get("/judgements/2").body
        == `{"id":2,"procedure_id":2,`
          + approved
          + `"steps":[{"point":{"id":3,"tag":"V-1","energy":"thermal","pressure_psi":null,`
          + `"voltage_v":null,"temperature_f":450.00,"medium":null,"area":null},`
          + `"method":"single_valve"}],`
          + judged_by
      skip(24h)
    }
  })
}

test "an old rule about breakers holds them up until a lead gives it an electrical method" {
  with_server_after(:before_kinds, plant_without_kinds, () => {
    (lead, planner) = (new_lead(), new_planner())
    expect lead.get("/rules/1").text_at("kind") == "any"
    shown = lead.get("/rules/1/preview")
    expect shown.int_at("covered.count") == 0 and shown.int_at("undecided.count") == 1
    expect shown.text_at("undecided.items.0.tag") == "B-1"

    undecided: Str =
      `[{"point_id":1,"tag":"B-1","missing":[],"rules":[{"id":1,"version":1,"name":"Old"}]}]`
    waiting = new_procedure(planner, [(1, "racked_out_and_grounded")])
    returned = submit_saved(planner, waiting)
    expect returned.text_at("outcome") == "returned" and returned.json_at("undecided") == undecided
    _ = helpers.approved_procedure(planner, 2, "switch_locked_off")

    skip(17h)
    expect lead.get("/procedures/2").text_at("status") == "approved"
    flag = lead.get("/judgements/{lead.get("/procedures/1").int_at("judgement_id")}")
    expect flag.text_at("outcome") == "flagged" and flag.json_at("undecided") == undecided
    expect flag.json_at("unsuited")
      == `[{"point_id":1,"tag":"B-1","chosen":"double_block","reason":"wrong_kind"}]`

    condition = lead.get("/rules/1").text_at("condition")
    _ = put_rule(lead, 1, 1, condition, "racked_out", kind: "electrical")
    versions = lead.get("/rules/1/versions")
    expect versions.text_at("items.0.kind") == "any"
    expect versions.text_at("items.1.kind") == "electrical"
    expect submit_saved(planner, waiting).text_at("outcome") == "approved"
  })
}

test "a name that an earlier build's points have can be renamed, though not onto a rule's" {
  with_server_after(:before_lists, retagged_plant, () => {
    lead = new_lead()
    approval = lead.get("/judgements/1").body
    expect put_name(lead, "/media/2", "h2s").text_at("code") == "rule_affected"
    expect put_name(lead, "/media/1", "wet steam").int_at("point_count") == 2
    expect lead.get("/points/1").text_at("medium") == "wet steam"
    expect lead.get("/judgements/1").body == approval
  })
}

const high_voltage_plant: sql.Sql = """
  insert into st_member (id, name, login_name, stamp) values ('m1', 'mel', 'mel', '');
  insert into point (tag, energy, voltage_v) values ('CB-1', 'electrical', 4160);
  insert into rule (created_at) values (now());
  insert into rule_version (rule_id, version, name, condition, method, is_retired, saved_by)
  values (1, 1, 'High voltage', 'voltage_v > 600', 'double_block_and_bleed', false, 'm1')
  """

test "an old rule keeps holding up a breaker until a lead says which kind it is" {
  with_server_after(:before_kinds, high_voltage_plant, () => {
    (lead, planner) = (new_lead(), new_planner())
    (condition, method) = ("voltage_v > 600", "double_block_and_bleed")
    for is_retired in [false, true] {
      refused = put_rule(lead, 1, 1, condition, method, is_retired)
      expect refused.status() == 409 and refused.text_at("code") == "kind_needed"
    }

    for kind in ["electrical", "any"] {
      refused = put_rule(lead, 1, 1, condition, method, kind: kind)
      expect refused.status() == 400 and refused.text_at("field") == "kind"
    }

    expect lead.get("/rules/1").int_at("version") == 1
    path = new_procedure(planner, [(1, "switch_locked_off")])
    held_up = submit_saved(planner, path)
    expect held_up.text_at("outcome") == "returned"
    expect held_up.json_at("undecided.0.rules") == `[{"id":1,"version":1,"name":"High voltage"}]`

    expect put_rule(lead, 1, 1, condition, "racked_out", kind: "electrical").status() == 200
    too_weak = submit_saved(planner, path)
    expect too_weak.text_at("outcome") == "returned"
    expect too_weak.text_at("shortfalls.0.required") == "racked_out"

    retitled = """
      \{"name":"Breakers","condition":"voltage_v > 600","method":"racked_out","replaces_version":2}
      """
    expect lead.put("/rules/1", retitled).status() == 200
  })
}

test "an old rule's save with several faults is refused for the first, in a fixed order" {
  with_server_after(:before_kinds, high_voltage_plant, () => {
    (lead, condition, method) = (new_lead(), "flow_gpm > 10", "double_block")
    expect is_conflict(put_rule(lead, 1, 5, condition, method, kind: "electrical"), "stale_version")
    expect is_bad_field(put_rule(lead, 1, 1, condition, method, kind: "electrical"), "kind")
    expect is_conflict(put_rule(lead, 1, 1, condition, method), "kind_needed")
    for is_retired in [false, true] {
      expect is_bad_field(put_rule(lead, 1, 1, condition, method, is_retired, "valve"), "flow_gpm")
    }

    shown = lead.get("/rules/1")
    expect shown.text_at("kind") == "any" and shown.int_at("version") == 1
  })
}

// The first build only trimmed a tag. It approved a procedure of each of the first two points.
const plant_of_odd_tags: sql.Sql = """
  insert into st_member (id, name, login_name, stamp) values ('m1', 'mel', 'mel', '');
  insert into point (tag, energy, pressure_psi) values
    ('HV 101', 'hydraulic', 100), ('HV  101', 'hydraulic', 100),
    ('HV\u{200b}-7', 'hydraulic', 100), ('VANNE E\u{301}1', 'hydraulic', 100);
  insert into rule (created_at) values (now());
  insert into rule_version (rule_id, version, name, condition, method, is_retired, saved_by)
  values (1, 1, 'High pressure', 'pressure_psi > 3000', 'double_block', false, 'm1');
  insert into procedure (title, status, written_by)
  values ('One space', 'draft', 'm1'), ('Two spaces', 'draft', 'm1');
  insert into step values (1, 0, 1, 'single_valve'), (2, 0, 2, 'single_valve');
  set constraints all immediate;
  set constraints all deferred;
  insert into judgement (procedure_id, outcome, submitted_by, findings)
  select procedure_id, 'approved', 'm1', jsonb_build_object('steps',
    jsonb_build_array(jsonb_build_object('point', to_jsonb(point), 'method', method)))
    || '\{"shortfalls": [], "undecided": [],
      "judged_by": [\{"id": 1, "version": 1, "name": "High pressure"}]}'
  from step join point on point.id = step.point_id order by procedure_id;
  update procedure set status = 'approved', judgement_id = id
  """

fn at_high_pressure(tag: Str) -> Text {
  json.object().put("tag", tag).put("energy", "hydraulic").put("pressure_psi", 3500).finish()
}

test "a point whose tag couldn't be added today can still be given its higher pressure" {
  with_server_after(:before_lists, plant_of_odd_tags, () => {
    lead = new_lead()
    for (id, tag) in [(2, "HV  101"), (3, "HV\u{200b}-7"), (4, "VANNE E\u{301}1")] {
      saved = put_point(lead, id, 1, at_high_pressure(tag))
      expect saved.status() == 200 and saved.int_at("version") == 2 and saved.text_at("tag") == tag
    }

    skip(17h)
    expect lead.get("/procedures/1").text_at("status") == "approved"
    expect lead.get("/procedures/2").text_at("status") == "flagged"

    expect put_point(lead, 2, 2, at_high_pressure("HV 101")).text_at("code") == "tag_taken"
    for refused in [
      put_point(lead, 2, 2, at_high_pressure("HV  102")),
      lead.post("/points", at_high_pressure("HV  103")),
    ] {
      expect refused.status() == 400 and refused.text_at("field") == "tag"
    }
  })
}

// The last build that measured a name only as it was typed listed 50 of "İ" like this.
const long_medium: sql.Sql = """
  insert into medium (name) values (repeat('i\u{307}', 50));
  insert into point (tag, energy, medium) select 'V-1', 'chemical', name from medium
  """

test "a name that was listed at over 100 bytes works as it reads, and can be renamed" {
  with_server_after(:with_long_names, long_medium, () => {
    lead = new_lead()
    name = lead.get("/points/1").text_at("medium")
    expect name.size == 150
    members = "\"energy\":\"chemical\",\"pressure_psi\":50,\"medium\":\"{name}\""
    expect put_point(lead, 1, 1, "\{\"tag\":\"V-1\",{members}}").status() == 200
    expect lead.post("/points", "\{\"tag\":\"V-2\",{members}}").status() == 201
    rule = helpers.post_rule(lead, "medium = \"{name}\"", "double_block")
    expect rule.status() == 201 and rule.int_at("preview.covered.count") == 2
    expect put_name(lead, "/media/1", name).status() == 200
    expect post_name(lead, "/areas", name).status() == 400

    expect put_name(lead, "/media/1", "brine").status() == 200
    for id in 1..=2 { expect lead.get("/points/{id}").text_at("medium") == "brine" }
    expect lead.get("/rules/1").text_at("condition") == `medium = "brine"`
  })
}

test "a name of over 100 bytes is too long for any entry but the one that has it" {
  media: sql.Sql = "insert into medium (name) values (repeat('i\u{307}', 50)), ('oil')"
  with_server_after(:with_long_names, media, () => {
    lead = new_lead()
    name = lead.get("/media").text_at("items.0.name")
    expect name.size == 150
    expect is_bad_field(post_name(lead, "/media", name), "name")
    expect is_bad_field(put_name(lead, "/media/2", name), "name")
    expect put_name(lead, "/media/99", name).status() == 404
    entry = json.object().put("tag", "V-1").put("area", name).finish()
    expect is_bad_field(lead.post("/points", entry), "area")
    expect lead.delete("/media/1").status() == 204
    expect is_bad_field(post_name(lead, "/media", name), "name")
  })
}
