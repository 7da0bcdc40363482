import json
import random { Rng }
import unicode
import server/scenarios { Reply, anonymous }
import ./helpers {
  add_names, database_accepts, is_bad_field, is_conflict, new_lead, new_member, new_planner,
  new_point, post_name, post_rule, put_name, put_point, put_rule, submit_new, with_server,
}
import ./plain { Clause, Label }

with scenarios

test "a name is listed once, spelled as a point's is, and can be removed" {
  with_server(() => {
    lead = new_lead()
    (list, other) = each(("/media", "/areas"), ("/areas", "/media"))
    added = post_name(lead, list, " Steam ")
    expect added.status() == 201 and added.body == `{"id":1,"name":"steam","point_count":0}`
    expect post_name(lead, list, "STEAM").status() == 409
    for name in [" ", "\u{200b}", "a\u{0}", "a".repeat(101)] {
      expect post_name(lead, list, name).status() == 400
    }

    expect lead.get(list).json_at("items") == "[{added.body}]"
    expect lead.get(other).int_at("items.size") == 0 and lead.delete("{other}/1").status() == 404
    expect lead.delete("{list}/1").status() == 204 and lead.get(list).int_at("items.size") == 0
    expect lead.delete("{list}/1").status() == 404
    expect post_name(lead, list, "steam").status() == 201
  })
}

test "a name can't be removed while a point has it" {
  with_server(() => {
    lead = new_lead()
    for list in ["/media", "/areas"] { _ = post_name(lead, list, "steam") }
    (attribute, list, other) = each(("medium", "/media", "/areas"), ("area", "/areas", "/media"))
    _ = new_point(lead, json.object().put("tag", "S-1").put(attribute, "Steam").finish())
    expect lead.get(list).int_at("items.0.point_count") == 1
    expect lead.delete("{list}/1").status() == 409 and lead.delete("{other}/1").status() == 204

    expect put_point(lead, 1, 1, `{"tag":"S-1"}`).status() == 200
    expect lead.delete("{list}/1").status() == 204
  })
}

fn expect_held(refused: Reply, rule_id: Int, rule_name: Str) {
  expect refused.status() == 409 and refused.text_at("code") == "name_in_use"
  expect refused.text_at("error").starts_with("{rule_name}: rule {rule_id} ")
}

test "a name can't be removed while a rule in force compares with it" {
  with_server(() => {
    lead = new_lead()
    add_names(lead, "/media", ["h2s", "steam", "acid", "oil"])
    add_names(lead, "/areas", ["h2s"])
    (sour, others) = ("medium = 'H2S'", `not (medium in ("h2s", "steam"))`)
    _ = post_rule(lead, sour, "double_block", "Sour")
    _ = post_rule(lead, others, "double_block", "Others")
    _ = post_rule(lead, `medium contains "acid"`, "double_block")
    expect_held(lead.delete("/media/1"), 1, "Sour")
    expect_held(lead.delete("/media/2"), 2, "Others")
    for entry in ["/media/3", "/media/4", "/areas/1"] { expect lead.delete(entry).status() == 204 }

    _ = put_rule(lead, 1, 1, sour, "double_block", is_retired: true)
    expect_held(lead.delete("/media/1"), 2, "Others")
    _ = put_rule(lead, 2, 1, others, "double_block", is_retired: true)
    expect lead.delete("/media/1").status() == 204
  })
}

test "a retired rule holds no name and follows no rename, so it comes back with the new name" {
  with_server(() => {
    (lead, method) = (new_lead(), "double_block")
    (attribute, list) = each(("area", "/areas"), ("medium", "/media"))
    (not_north, not_south) = ("{attribute} != \"north\"", "{attribute} != \"south\"")
    add_names(lead, list, ["north"])
    _ = new_point(lead, json.object().put("tag", "V-1").put(attribute, "north").finish())
    _ = post_rule(lead, not_north, method, "Not north")
    by_point = lead.delete("{list}/1")
    expect by_point.status() == 409
    expect by_point.body == `{"error":"a point has that name","code":"name_in_use"}`
    _ = put_point(lead, 1, 1, `{"tag":"V-1"}`)
    by_rule = lead.delete("{list}/1")
    expect is_conflict(by_rule, "name_in_use") and by_rule.text_at("field") == "Not north"

    _ = put_rule(lead, 1, 1, not_north, method, is_retired: true)
    expect put_name(lead, "{list}/1", "south").status() == 200
    retired = lead.get("/rules/1")
    expect retired.int_at("version") == 2 and retired.text_at("condition") == not_north
    expect is_bad_field(put_rule(lead, 1, 2, not_north, method), "north")
    expect put_rule(lead, 1, 2, not_south, method).int_at("version") == 3
    expect is_conflict(lead.delete("{list}/1"), "name_in_use")
  })
}

test "a repeat shows an entry until that's removed, whatever the other list has" {
  with_server(() => {
    lead = new_lead()
    (list, other) = each(("/media", "/areas"), ("/areas", "/media"))
    (adding, renaming) =
      (lead.with_header("idempotency-key", "a"), lead.with_header("idempotency-key", "b"))
    (added, renamed) = (post_name(adding, list, "steam"), put_name(renaming, "{list}/1", "oil"))
    expect post_name(adding, list, "steam").body == added.body
    expect put_name(renaming, "{list}/1", "oil").body == renamed.body

    add_names(lead, other, ["oil"])
    expect lead.delete("{list}/1").status() == 204
    expect is_conflict(post_name(adding, list, "steam"), "already_done")
    expect is_conflict(put_name(renaming, "{list}/1", "oil"), "already_done")
  })
}

test "a rule of the kind any holds its names, and a condition that can't be read holds none" {
  with_server(() => {
    lead = new_lead()
    add_names(lead, "/media", ["h2s"])
    _ = post_rule(lead, "true", "double_block")
    helpers.put_rule_of_no_kind(1, 1, `medium = "h2s"`, "double_block")
    expect_held(lead.delete("/media/1"), 1, "An old rule")
    helpers.put_rule_of_no_kind(1, 2, `flow_gpm > 10 or medium = "h2s"`, "double_block")
    expect lead.delete("/media/1").status() == 204
  })
}

test "everyone who's signed in reads the lists, and only a safety lead changes them" {
  with_server(() => {
    (lead, member) = (new_lead(), new_member("ann", each("crew", "planner", "admin")))
    for list in ["/media", "/areas"] {
      _ = post_name(lead, list, "steam")
      expect post_name(member, list, "oil").status() == 403
      expect member.delete("{list}/1").status() == 403
      expect member.get(list).int_at("items.size") == 1
      expect anonymous().get(list).status() == 401
    }
  })
}

test "a list comes a page at a time" {
  with_server(() => {
    lead = new_lead()
    expect database_accepts("insert into area (name) select 'unit ' || generate_series(1, 101)")
    first = lead.get("/areas")
    expect first.int_at("items.size") == 100
    expect lead.get("/areas?after={first.text_at("next")}").json_at("items")
      == `[{"id":101,"name":"unit 101","point_count":0}]`
  })
}

test "a misspelled medium can't take a point past its rule" {
  with_server(() => {
    lead = new_lead()
    add_names(lead, "/media", ["steam"])
    expect post_rule(lead, `medium = "steam"`, "double_block_and_bleed").status() == 201
    for medium in ["stem", "unknown", "n/a"] {
      refused = lead.post("/points", json.object().put("tag", "S-1").put("medium", medium).finish())
      expect refused.status() == 400 and refused.text_at("field") == "medium"
    }

    expect lead.get("/points").int_at("items.size") == 0
  })
}

test "a point's medium and its area each have to be on their own list" {
  with_server(() => {
    lead = new_lead()
    add_names(lead, "/media", ["steam"])
    add_names(lead, "/areas", ["yard"])
    saved = lead.post("/points", `{"tag":"S-1","medium":"Steam"}`)
    expect saved.status() == 201
    for (entry, field) in [
      (`{"tag":"S-2","medium":"Steam","area":"steam"}`, "area"),
      (`{"tag":"S-2","medium":"yard","area":"yard"}`, "medium"),
    ] {
      for refused in [lead.post("/points", entry), put_point(lead, 1, 1, entry)] {
        expect refused.status() == 400 and refused.text_at("field") == field
      }
    }

    expect lead.get("/points").json_at("items") == "[{saved.body}]"
  })
}

test "a rule about a misspelled medium isn't saved" {
  with_server(() => {
    lead = new_lead()
    add_names(lead, "/media", ["steam", "h2s"])
    for (text, name) in [
      (`medium = "h2z"`, "h2z"),
      (`medium in ("steam", "stem")`, "stem"),
      (`true and not (medium != "stem")`, "stem"),
    ] {
      refused = post_rule(lead, text, "double_block")
      expect refused.status() == 400 and refused.text_at("error").contains(name)
    }

    expect lead.get("/rules").int_at("items.size") == 0
    for text in [`medium = "H2S"`, `medium contains "acid"`] {
      expect post_rule(lead, text, "double_block").status() == 201
    }

    _ = lead.post("/points", `{"tag":"G-1","medium":"h2s"}`)
    tried = lead.get("/preview?condition=medium%3D%22h2z%22")
    expect tried.status() == 200 and tried.int_at("covered.count") == 0
  })
}

test "a rule is saved exactly when each name that it's compared with is on that attribute's list" {
  set_time_limit(120s)
  with_server(() => {
    lead = new_lead()
    _ = post_rule(lead, "true", "double_block")

    // One word is on both lists, one is on each alone, and one is on neither.
    listed = [("medium", 1), ("area", 1), ("medium", 0), ("area", 2)].map(
      ((attribute, at)) => Label { attribute, name: plain.words[at] }
    )
    for label in listed {
      _ = post_name(lead, plain.list_path(label.attribute), label.name)
    }

    var rng = random.new(1), version = 1
    for comparison in plain.comparisons_of(each(plain.labels)) {
      other = plain.draw_clause(edit rng, 1)
      nested: Clause = :both(:constant(true), :negation(:either(other, comparison)))
      for clause in [comparison, nested] {
        unlisted = clause.needs().filter(label => not listed.has(label))
        reply = put_rule(lead, 1, version, clause.written(), "double_block")
        if unlisted.is_empty() {
          expect reply.status() == 200
          version += 1
        } else {
          expect reply.status() == 400
          expect unlisted.any(label => label.name == reply.text_at("field"))
        }
      }
    }

    expect lead.get("/rules/1").int_at("version") == version
  })
}

test "a name is held exactly when the rule compares that attribute with it" {
  set_time_limit(120s)
  with_server(() => {
    lead = new_lead()
    _ = post_rule(lead, "true", "double_block")
    var rng = random.new(1), version = 1, ids = Map<Label, Int>()
    for comparison in plain.comparisons_of(each(plain.labels)) {
      for attribute in plain.labels {
        for name in plain.words {
          label = Label { attribute, name }
          if ids.has(label) { continue }
          ids[label] = post_name(lead, plain.list_path(attribute), name).int_at("id")
        }
      }

      clause: Clause = :negation(:either(plain.draw_clause(edit rng, 1), comparison))
      expect put_rule(lead, 1, version, clause.written(), "double_block").status() == 200
      version += 1
      for label, id in copy ids {
        reply = lead.delete("{plain.list_path(label.attribute)}/{id}")
        if clause.needs().has(label) {
          expect_held(reply, 1, "A changed rule")
        } else {
          expect reply.status() == 204
          _ = ids.swap_remove(label)
        }
      }
    }
  })
}

test "a rule outlasts an earlier build's removal of its name, and can be retired but not saved" {
  with_server(() => {
    (lead, planner) = (new_lead(), new_planner())
    (steam, method) = (`medium = "steam"`, "double_block_and_bleed")
    add_names(lead, "/media", ["steam"])
    _ = new_point(lead, `{"tag":"S-1","medium":"steam"}`)
    _ = post_rule(lead, steam, method)
    expect lead.delete("/media/1").text_at("error") == "a point has that name"
    _ = put_point(lead, 1, 1, `{"tag":"S-1","energy":"thermal"}`)
    helpers.remove_from_under_rules("/media", "steam")

    returned = submit_new(planner, [(1, method)])
    expect returned.text_at("outcome") == "returned"
    expect returned.json_at("undecided")
      == `[{"point_id":1,"tag":"S-1","missing":["medium"],`
        + `"rules":[{"id":1,"version":1,"name":"A rule"}]}]`

    expect put_rule(lead, 1, 1, steam, method).status() == 400
    expect put_rule(lead, 1, 1, steam, method, is_retired: true).status() == 200
    expect put_rule(lead, 1, 2, steam, method).status() == 400
  })
}

test "a rule's refusal names a long or an odd name in full, and a blank one is refused too" {
  with_server(() => {
    lead = new_lead()
    for name in ["a".repeat(990), `5" h₂s`] {
      expect post_rule(lead, "area = '{name}'", "double_block").text_at("field") == name
    }

    expect post_rule(lead, `area != " "`, "double_block").status() == 400
  })
}

test "a new name has to fit in 100 bytes as it would be listed" {
  with_server(() => {
    lead = new_lead()
    listed = post_name(lead, "/media", "İ".repeat(33)).text_at("name")
    expect listed.size == 99
    entry = json.object().put("tag", "V-1").put("medium", listed)
    expect lead.post("/points", entry.finish()).status() == 201
    too_long = post_name(lead, "/media", "İ".repeat(34))
    expect too_long.status() == 400 and too_long.text_at("field") == "name"

    add_names(lead, "/areas", ["unit 3"])
    before = lead.post("/points", `{"tag":"V-2","area":"unit 3"}`)
    turkish = "İZMİT RAFİNERİSİ İKİNCİ HİDROKRAKER ÜNİTESİ KİMYASAL DOZAJ VE FİLTRE İSTASYONU"
    expect put_name(lead, "/areas/1", turkish).status() == 400
    expect lead.get("/points/2").body == before.body
  })
}

// These grow, shrink or keep their size when they're listed.
const letters: [Str] = ["İ", "ŉ", "Ⱥ", "\u{958}", "\u{1d160}", "\u{212a}", "ẞ", "E\u{301}", "a"]

// Returns a name of about 100 bytes as it's typed, and as it would be listed.
fn draw_long_name(edit rng: Rng, number: Int) -> (Text, Text) {
  (size, usual) = (80 + rng.below(25), letters[rng.below(letters.size)])
  var typed = "{number}"
  while typed.size < size {
    typed.add(if rng.below(4) == 0 { letters[rng.below(letters.size)] } else { usual })
  }

  (copy typed, unicode.nfc(unicode.fold_full(typed)))
}

test "a new name is taken exactly when it fits both ways, and any listed one works as it reads" (
  seed: u64,
) {
  with_server(() => {
    lead = new_lead()
    var rng = random.new(seed)
    for number in 1..=8 {
      attribute = plain.labels[rng.below(2)]
      list = plain.list_path(attribute)
      id = post_name(lead, list, "spare").int_at("id")
      (typed, listed) = draw_long_name(edit rng, number)
      fits = typed.size <= 100 and listed.size <= 100

      added = post_name(lead, list, typed)
      expect added.status() == if fits { 201 } else { 400 }
      if fits {
        expect lead.delete("{list}/{added.int_at("id")}").status() == 204
      }

      renamed = put_name(lead, "{list}/{id}", typed)
      for reply in [added, renamed] {
        expect if fits { reply.text_at("name") == listed } else { reply.text_at("field") == "name" }
      }

      // An earlier build listed it whatever it grew to.
      expect if attribute == "medium" {
        database_accepts("update medium set name = {listed} where id = {id}")
      } else {
        database_accepts("update area set name = {listed} where id = {id}")
      }

      entry = json.object().put("tag", "P-{number}").put("energy", "other").put(attribute, listed)
      expect new_point(lead, entry.finish()) == number
      expect helpers.save_as_it_reads(lead, number).text_at(attribute) == listed
      rule = post_rule(lead, "{attribute} = '{listed}'", "double_block")
      expect rule.int_at("preview.covered.count") == 1
      expect put_name(lead, "{list}/{id}", listed).text_at("name") == listed
      expect put_name(lead, "{list}/{id}", typed).status()
        == if typed.size <= 100 or typed == listed { 200 } else { 400 }
      expect lead.get("/points/{number}").int_at("version") == 2
    }
  })
}
