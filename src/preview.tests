import random
import server/scenarios { Reply, TestClient }
import ./helpers {
  add_drawn_points, add_every_kind_of_point, new_lead, new_point, post_rule, put_rule, tags,
  with_server,
}
import ./plain { Clause, Facts }

with scenarios

fn try_condition(client: TestClient, text: Str) -> Reply {
  client.get("/preview?condition={text.percent_encode()}")
}

test "saving a rule shows the points that it now covers, and those that it can't decide" {
  with_server(() => {
    lead = new_lead()
    _ = new_point(lead, `{"tag":"high","energy":"hydraulic","pressure_psi":3500}`)
    _ = new_point(lead, `{"tag":"edge","energy":"hydraulic","pressure_psi":3000}`)
    _ = new_point(lead, `{"tag":"unmeasured","energy":"hydraulic"}`)
    _ = new_point(lead, `{"tag":"panel","energy":"electrical"}`)
    _ = new_point(lead, `{"tag":"boiler","energy":"thermal"}`)

    added = post_rule(lead, `energy = "hydraulic" and pressure_psi > 3000`, "double_block")
    expect tags(added, "preview.covered") == "high"
    expect tags(added, "preview.undecided") == "unmeasured"

    id = added.int_at("id")
    changed = put_rule(lead, id, 1, "not pressure_psi > 3000", "double_block")
    expect tags(changed, "preview.covered") == "edge"
    expect tags(changed, "preview.undecided") == "unmeasured boiler"
    expect lead.get("/rules/{id}/preview").body == changed.json_at("preview")

    retired = put_rule(lead, id, 2, "not pressure_psi > 3000", "double_block", is_retired: true)
    expect retired.int_at("preview.covered.count") == 0
    expect retired.int_at("preview.undecided.count") == 0
  })
}

test "a condition can be tried without saving it, a page at a time" {
  with_server(() => {
    lead = new_lead()
    expect helpers.database_accepts("""
      insert into point (tag, voltage_v)
      select 'P' || n, case when n <= 101 then 480 end from generate_series(1, 203) n
      """)

    path = "/preview?condition=voltage_v%3E50"
    first = lead.get(path)
    expect first.int_at("covered.count") == 101 and first.int_at("covered.items.size") == 100
    expect first.int_at("undecided.count") == 102
    rest = lead.get(
      "{path}&covered_after={first.text_at("covered.next")}&undecided_after={first.text_at("undecided.next")}"
    )
    expect tags(rest, "covered") == "P101" and tags(rest, "undecided") == "P202 P203"

    expect try_condition(lead, "volts > 50").status() == 400
    expect lead.get("/rules").int_at("items.size") == 0
  })
}

// These only name the attributes that `add_every_kind_of_point` varies.
const comparisons: [Str] = [
  `energy = "hydraulic"`,
  `energy not in ("hydraulic", "other")`,
  "pressure_psi > 3000",
  "pressure_psi != 3000.00",
  "pressure_psi <= 3000.005",
  "pressure_psi in (3000.01, 7)",
  `medium contains "É"`,
  `medium like "%_ 5_ oil"`,
  `medium starts_with "_"`,
  `medium = "Éthane"`,
  "true",
  "false",
]

fn expect_same_as_judging(lead: TestClient, points: [Point], text: Str) {
  (shown, parsed) = (try_condition(lead, text), condition.parse(text))
  expect shown.status() == 200
  expect tags(shown, "covered")
    == points.filter(one => parsed.matches(one.values()) == true).map(one => copy one.tag).join(" ")
  expect tags(shown, "undecided")
    == points.filter(one => parsed.matches(one.values()) is none).map(one => copy one.tag).join(" ")
}

fn random_condition(edit rng: random.Rng, depth: Int) -> Text {
  if depth == 0 { return comparisons[rng.below(comparisons.size)] }
  (left, right) =
    (random_condition(edit rng, depth - 1), random_condition(edit rng, rng.below(depth)))
  negation = if rng.below(2) == 0 { "not " } else { "" }
  "{negation}({left} {if rng.below(2) == 0 { "and" } else { "or" }} {right})"
}

test "the database's answer is the one that a submission gets, for every kind of point" {
  set_time_limit(120s)
  with_server(() => {
    lead = new_lead()
    points = add_every_kind_of_point(lead)
    for text in comparisons { expect_same_as_judging(lead, points, text) }
    var rng = random.new(1)
    for i in 0..120 {
      expect_same_as_judging(lead, points, random_condition(edit rng, 1 + i % 3))
    }
  })
}

fn expect_plain_preview(lead: TestClient, points: [Facts], clause: Clause) {
  expect_answers(try_condition(lead, clause.written()), points.map(facts => clause.answer(facts)))
}

// There's an answer for each point, from P0 on.
fn expect_answers(shown: Reply, answers: [Bool?]) {
  var covered = List<Text>(), undecided = List<Text>()
  for at, answer in answers {
    match answer {
      some(true) => covered.push("P{at}")
      some(false) => {}
      none => undecided.push("P{at}")
    }
  }

  expect tags(shown, "covered") == covered.join(" ")
    and shown.int_at("covered.count") == covered.size
  expect tags(shown, "undecided") == undecided.join(" ")
    and shown.int_at("undecided.count") == undecided.size
}

test "a preview gives the plain version's answer, for every operator on every attribute" {
  set_time_limit(120s)
  with_server(() => {
    lead = new_lead()
    at = each(0..plain.attributes.size)
    var rng = random.new(u64(at))
    points = add_drawn_points(lead, edit rng)
    for clause in plain.comparisons_of(plain.attributes[at]) {
      expect_plain_preview(lead, points, clause)
    }

    for i in 0..20 {
      expect_plain_preview(lead, points, plain.draw_clause(edit rng, 1 + i % 4))
    }
  })
}

test "a preview of each kind of rule gives the plain version's answer" {
  set_time_limit(120s)
  with_server(() => {
    lead = new_lead()
    var rng = random.new(1)
    points = add_drawn_points(lead, edit rng)
    expect Set.of(points.map(facts => "{facts.kind()}")).size == 3
    _ = post_rule(lead, "true", "double_block")
    (kind, method) =
      each(("valve", "double_block"), ("electrical", "racked_out"), ("any", "double_block"))
    for version in 1..=40 {
      clause = plain.draw_clause(edit rng, version % 4)
      answers = points.map(facts => clause.answer_as(kind, facts))
      if kind == "any" {
        helpers.put_rule_of_no_kind(1, version, clause.written(), method)
      } else {
        expect put_rule(lead, 1, version, clause.written(), method).status() == 200
        tried = lead.get("/preview?kind={kind}&condition={clause.written().percent_encode()}")
        expect_answers(tried, answers)
      }

      expect_answers(lead.get("/rules/1/preview"), answers)
    }
  })
}

test "the longest, deepest and oddest conditions can be previewed" {
  set_time_limit(120s)
  with_server(() => {
    lead = new_lead()
    points = add_every_kind_of_point(lead)
    for text in [
      `area=""or `.repeat(99) + `area=""`,
      "pressure_psi in (" + "1,".repeat(489) + "3000)",
      "not ".repeat(99) + "pressure_psi > 3000",
      `not(area=""or `.repeat(49) + "pressure_psi > 3000" + ")".repeat(49),
      `(true and(false or`.repeat(49) + " pressure_psi > 3000" + ")".repeat(98),
      "pressure_psi < 1e400 and pressure_psi > -99999999999999999999999",
      `medium like "\\" or medium = "'; drop table point"`,
    ] {
      expect_same_as_judging(lead, points, text)

      // A kind adds terms to the query. None of these points is electrical.
      parsed = condition.parse(text)
      answers = points.map(one => {
        answer = parsed.matches(one.values())
        if one.energy is none and answer == true { none } else { answer }
      })

      expect_answers(lead.get("/preview?kind=valve&condition={text.percent_encode()}"), answers)
    }
  })
}

test "a rule that the database can't evaluate isn't saved" {
  with_server(() => {
    lead = new_lead()
    for text in ["pressure_psi > 1e-400000", "pressure_psi < 1e400000", "area = \"\u{0}\""] {
      expect post_rule(lead, text, "double_block").status() == 400
    }

    expect lead.get("/rules").int_at("items.size") == 0
  })
}
