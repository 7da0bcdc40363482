import json
import random { Rng }
import server/scenarios { anonymous }
import ./helpers {
  add_names, approved_procedure, database_accepts, is_bad_field, is_conflict, new_lead, new_member,
  new_planner, new_point, put_point, submit_saved, with_server,
}
import ./plain

with scenarios

test "a point is saved with its attributes, and found by its id or its tag" {
  with_server(() => {
    lead = new_lead()
    add_names(lead, "/media", ["mineral oil"])
    add_names(lead, "/areas", ["unit 4"])
    _ = new_point(lead, `{"tag":"MCC-4"}`)
    added = lead.post(
      "/points",
      """
        \{"tag":"HV-101","energy":"hydraulic","pressure_psi":3000.5,"voltage_v":0,
        "temperature_f":-40,"medium":" Mineral Oil","area":"Unit 4"}
        """,
    )
    expect added.status() == 201
    expect added.body
      == `{"id":2,"tag":"HV-101","energy":"hydraulic","pressure_psi":3000.50,`
        + `"voltage_v":0.00,"temperature_f":-40.00,"medium":"mineral oil","area":"unit 4","version":1}`

    expect lead.get("/points/2").body == added.body
    expect lead.get("/points?tag=hv-101").json_at("items") == "[{added.body}]"
    expect lead.get("/points").int_at("items.size") == 2
    expect lead.get("/points/3").status() == 404
  })
}

test "replacing a point forgets the attributes that are left out" {
  with_server(() => {
    lead = new_lead()
    add_names(lead, "/areas", ["yard"])
    id = new_point(lead, `{"tag":"HV-101","energy":"hydraulic","pressure_psi":3500}`)
    expect put_point(lead, id, 1, `{"tag":"HV-101","area":"Yard"}`).status() == 200
    saved = lead.get("/points/{id}")
    expect saved.json_at("pressure_psi") == "null" and saved.text_at("area") == "yard"
    expect put_point(lead, 99, 1, `{"tag":"HV-199"}`).status() == 404
  })
}

test "an edit that doesn't say which version it replaces isn't saved" {
  with_server(() => {
    lead = new_lead()
    before = lead.post("/points", `{"tag":"HV-101","pressure_psi":3500}`)
    refused = lead.put("/points/1", `{"tag":"HV-101","pressure_psi":100}`)
    expect lead.get("/points/1").body == before.body
    expect refused.status() == 400 and refused.text_at("field") == "replaces_version"
  })
}

test "one lead's edit can't undo another's unseen" {
  with_server(() => {
    (lena, lou) = (new_lead(), new_member("lou", "safety_lead"))
    expect lena.post("/points", `{"tag":"HV-101","pressure_psi":100}`).int_at("version") == 1
    saved = lena.put("/points/1", `{"tag":"HV-101","pressure_psi":3500,"replaces_version":1}`)
    expect saved.status() == 200 and saved.int_at("version") == 2

    refused = lou.put("/points/1", `{"tag":"HV-101","pressure_psi":100,"replaces_version":1}`)
    expect refused.status() == 409 and refused.text_at("code") == "stale_version"
    shown = lou.get("/points/1")
    expect shown.json_at("pressure_psi") == "3500.00" and shown.int_at("version") == 2
  })
}

test "two points can't share a tag" {
  with_server(() => {
    lead = new_lead()
    (_, other) = (new_point(lead, `{"tag":"HV-101"}`), new_point(lead, `{"tag":"HV-102"}`))
    expect lead.post("/points", `{"tag":"hv-101"}`).text_at("code") == "tag_taken"
    expect put_point(lead, other, 1, `{"tag":"HV-101"}`).text_at("code") == "tag_taken"
  })
}

test "a tag can't be added again with a character that doesn't show" {
  with_server(() => {
    lead = new_lead()
    _ = new_point(lead, `{"tag":"HV-101"}`)
    refused = lead.post("/points", `{"tag":"\ufeffHV-101"}`)
    expect refused.status() == 400
    expect refused.body
      == `{"error":"tag: must be 1 to 40 bytes, with no hidden character, loose accent, or odd or `
        + `extra space","field":"tag"}`
  })
}

test "no tag can pass for another, and no attribute that looks blank counts as known" (seed: u64) {
  with_server(() => {
    lead = new_lead()
    _ = new_point(lead, `{"tag":"VANNE É1"}`)
    var rng = random.new(seed)
    for _ in 0..10 {
      unseen = plain.unseen[rng.below(plain.unseen.size)]
      space = plain.spaces[rng.below(plain.spaces.size)]
      for tag in ["VANNE {unseen}É1", "VANNE {space}É1", "VANNE{space}É1", "VANNE E\u{301}1"] {
        status = lead.post("/points", json.object().put("tag", tag).finish()).status()
        expect status == if tag == "VANNE É1" { 409 } else { 400 }
      }

      for attribute in ["medium", "area"] {
        entry = json.object().put("tag", "A").put(attribute, "{unseen}{space}")
        expect lead.post("/points", entry.finish()).status() == 400
      }
    }
  })
}

test "a point keeps its tag while an approved procedure lists it" {
  with_server(() => {
    (lead, planner) = (new_lead(), new_planner())
    before = lead.post("/points", `{"tag":"HV-101","energy":"hydraulic","pressure_psi":100}`)
    _ = helpers.new_procedure(planner, [(1, "single_valve")])
    path = approved_procedure(planner, 1, "single_valve")

    refused = put_point(lead, 1, 1, `{"tag":"HV-999"}`)
    expect refused.status() == 409 and refused.text_at("code") == "point_in_use"
    expect refused.text_at("error").contains("procedure 2")
    expect lead.get("/points/1").body == before.body

    expect put_point(lead, 1, 1, `{"tag":"hv-101","pressure_psi":100}`).status() == 200
    expect put_point(lead, 1, 2, `{"tag":"hv-101","pressure_psi":200}`).status() == 200
    expect planner.post("{path}/close", "").status() == 200
    expect put_point(lead, 1, 3, `{"tag":"HV-999"}`).status() == 200
    expect lead.get("/judgements/1").text_at("steps.0.point.tag") == "HV-101"
  })
}

test "of all a procedure's statuses, only approval holds a tag" {
  with_server(() => {
    (lead, planner) = helpers.set_up_plant()
    status = each("draft", "returned", "approved", "flagged", "closed")
    method = if status == "returned" { "single_valve" } else { "double_block_and_bleed" }
    path = helpers.new_procedure(planner, [(1, method)])
    if status != "draft" { _ = submit_saved(planner, path) }
    if status == "closed" { _ = planner.post("{path}/close", "") }
    if status == "flagged" {
      _ = helpers.post_rule(lead, "true", helpers.strictest)
      helpers.skip(17h)
    }

    is_held = status == "approved"
    expect put_point(lead, 1, 1, `{"tag":"HV-999"}`).status() == if is_held { 409 } else { 200 }
    shown = lead.get(path)
    expect shown.text_at("status") == status
    expect shown.text_at("steps.0.tag") == if is_held { "HV-101" } else { "HV-999" }
  })
}

test "a held tag can't gain or lose a space" {
  with_server(() => {
    lead = new_lead()
    _ = new_point(lead, `{"tag":"HV 101","energy":"hydraulic"}`)
    _ = approved_procedure(new_planner(), 1, "single_valve")
    for entry in [
      `{"tag":"HV101","energy":"hydraulic"}`,
      `{"tag":"HV 10 1","energy":"hydraulic"}`,
    ] {
      refused = put_point(lead, 1, 1, entry)
      expect refused.status() == 409 and refused.text_at("code") == "point_in_use"
    }

    expect put_point(lead, 1, 1, `{"tag":"hv 101","energy":"hydraulic"}`).status() == 200
  })
}

test "a held tag may change in case, hidden characters or a gap's width, and in nothing else" (
  seed: u64,
) {
  with_server(() => {
    (lead, planner) = (new_lead(), new_planner())
    var rng = random.new(seed)

    // An earlier build saved tags like this.
    pasted = plain.careless(edit rng, "vanne e\u{301}1")
    expect database_accepts("insert into point (tag, energy) values ({pasted}, 'other')")
    path = approved_procedure(planner, 1, "single_valve")
    for at, same in ["VANNE É1", "vanne é1", "Vanne É1"] {
      for other in ["VANNE E1", "VANNE É", "VANNE É11", "VANNE-É1", "VANNE É¹", "VanneÉ 1"] {
        refused = put_point(lead, 1, at + 1, json.object().put("tag", other).finish())
        expect refused.status() == 409 and refused.text_at("code") == "point_in_use"
      }

      saved = put_point(lead, 1, at + 1, json.object().put("tag", same).finish())
      expect saved.text_at("tag") == same
      expect lead.get(path).text_at("steps.0.tag") == pasted
    }
  })
}

// The first build took any tag of up to 40 bytes that had no space at either end.
fn draw_old_tag(edit rng: Rng, number: Int) -> Text {
  var tag = "{number}"
  for _ in 0..rng.below(9) {
    pool = match rng.below(3) {
      0 => plain.unseen
      1 => plain.spaces
      else => ['E', 'é', '\u{301}', '\u{212b}', ' ', '"']
    }

    tag.push_char(pool[rng.below(pool.size)])
  }

  tag + "x"
}

test "any build's point can be saved as it reads, and any other tag is checked as a new one is" (
  seed: u64,
) {
  with_server(() => {
    (lead, planner) = (new_lead(), new_planner())
    var rng = random.new(seed)
    for number in 0..8 {
      id = new_point(lead, `{"tag":"P","energy":"other","pressure_psi":0.5}`)
      tag = draw_old_tag(edit rng, number)
      expect database_accepts("update point set tag = {tag}, version = 2 where id = {id}")
      before = lead.get("/points/{id}").body
      if number % 2 == 0 { _ = approved_procedure(planner, id, "single_valve") }
      expect helpers.save_as_it_reads(lead, id).body == before.replace(`"version":2`, `"version":3`)

      // It differs only in case, so no approval holds it.
      retyped = json.object().put("tag", tag.replace("x", "X")).finish()
      added = lead.post("/points", retyped)
      saved = put_point(lead, id, 3, retyped)
      if added.status() == 400 {
        expect saved.status() == 400 and saved.body == added.body
      } else {
        expect added.text_at("code") == "tag_taken" and saved.status() == 200
      }
    }
  })
}

test "an entry that could hide a point from a rule is refused" {
  with_server(() => {
    lead = new_lead()
    id = new_point(lead, `{"tag":"B"}`)
    for entry in [
      `{"tag":"A","energy":"hydralic"}`,
      `{"tag":"A","pressure":3500}`,
      `{"tag":"A","pressure_psi":3000.001}`,
      `{"tag":"A","pressure_psi":-3500}`,
      `{"tag":"A","voltage_v":-125}`,
      `{"tag":"A","temperature_f":-460}`,
      `{"tag":"A","medium":" "}`,
      `{"tag":"A","area":"a\u0000"}`,
      `{"tag":"A "}`,
      `{"tag":""}`,
      `{"tag":"12345678901234567890123456789012345678901"}`,
    ] {
      expect lead.post("/points", entry).status() == 400
      expect put_point(lead, id, 1, entry).status() == 400
    }
  })
}

test "everyone who's signed in reads the registry, and only a safety lead changes it" {
  with_server(() => {
    id = new_point(new_lead(), `{"tag":"HV-101"}`)
    member = new_member("ann", each("crew", "planner", "admin"))
    expect member.get("/points/{id}").status() == 200
    expect member.post("/points", `{"tag":"HV-102"}`).status() == 403
    expect put_point(member, id, 1, `{"tag":"HV-102"}`).status() == 403
    expect anonymous().get("/points").status() == 401
  })
}

test "a point's save with several faults is refused for the first, in a fixed order" {
  with_server(() => {
    (lead, planner) = (new_lead(), new_planner())
    _ = new_point(lead, `{"tag":"HV-101","energy":"hydraulic"}`)
    _ = new_point(lead, `{"tag":"HV-102"}`)
    path = approved_procedure(planner, 1, "single_valve")

    expect is_bad_field(put_point(lead, 99, 1, `{"tag":"HV  9"}`), "tag")
    expect put_point(lead, 99, 1, `{"tag":"HV-9"}`).status() == 404
    expect is_bad_field(put_point(lead, 1, 5, `{"tag":"HV  9"}`), "tag")
    expect is_conflict(put_point(lead, 1, 5, `{"tag":"HV-102","medium":"oil"}`), "stale_version")
    expect is_bad_field(put_point(lead, 1, 1, `{"tag":"HV-102","medium":"oil"}`), "medium")
    expect is_conflict(put_point(lead, 1, 1, `{"tag":"HV-102"}`), "point_in_use")
    _ = planner.post("{path}/close", "")
    expect is_conflict(put_point(lead, 1, 1, `{"tag":"HV-102"}`), "tag_taken")
    expect lead.get("/points/1").int_at("version") == 1
  })
}
