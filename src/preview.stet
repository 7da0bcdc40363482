// Which points a condition covers. The database works that out, so the registry can be any size.
import filters { Filter }
import json { Json }
import server/db { Tx }
import server/db_query { column }
import server/http { SignedIn }
import server/row
import server/row_ids
import server/verbs { Verbs }
import ./access
import ./condition { Condition, ConditionText, Rename }
import ./method { Kind }
import ./point { Point }
import ./rule { Reach, usual_reach }
import ./versions { Version }

pub fn add_routes(edit router: http.Router<Text>) {
  router.query("GET /rules/:id/preview", preview_rule)
  router.query("GET /preview", preview_condition)
}

// `undecided` has the points that the rule can't be decided for. No procedure that lists one of
// those would be approved.
pub data Preview is Json { covered: PointList, undecided: PointList }

// `count` is for all of the pages.
pub data PointList is Json { count: Int, items: List<Point>, next: Text? }
pub PointList is row_ids.Searchable { skip next }

// Each is the `next` of that list's previous page.
pub data Cursors is http.Query { covered_after: Text? = none, undecided_after: Text? = none }

fn preview_rule(_: SignedIn<Text>, edit tx: Tx, id: Int, cursors: Cursors) -> Preview {
  of_version(edit tx, versions.latest_of(edit tx, id), cursors)
}

data Trial is http.Query { condition: ConditionText, kind: Kind? = none }

// Lets a lead try a condition before saving it.
fn preview_condition(_: SignedIn<Text>, edit tx: Tx, trial: Trial, cursors: Cursors) -> Preview {
  wanted = condition.parse(trial.condition)
  kind = trial.kind else return of_condition(edit tx, wanted, cursors)
  of_rule(edit tx, wanted, point_kind => usual_reach(kind, point_kind), cursors)
}

// A retired rule covers nothing.
pub fn of_version(edit tx: Tx, saved: Version, cursors: Cursors) -> Preview {
  if saved.is_retired {
    return of_condition(edit tx, condition.parse("false"), cursors)
  }

  rule = saved.as_rule()
  readable = rule.condition else return all_undecided(edit tx, cursors)
  of_rule(edit tx, readable, point_kind => rule.reach(point_kind), cursors)
}

// This takes no account of a point's kind.
fn of_condition(edit tx: Tx, wanted: Condition, cursors: Cursors) -> Preview {
  Preview {
    covered: points_where(edit tx, surely(wanted.filter, true), cursors.covered_after),
    undecided: points_where(edit tx, undecided(wanted.filter), cursors.undecided_after),
  }
}

// `reach` says how the rule bears on each kind of point.
fn of_rule(edit tx: Tx, wanted: Condition, reach: fn(Kind?) -> Reach, cursors: Cursors) -> Preview {
  covered: Filter = :all_of([with_reach(reach, :inside), surely(wanted.filter, true)])
  open: Filter = :none_of([with_reach(reach, :outside), covered, surely(wanted.filter, false)])
  Preview {
    covered: points_where(edit tx, covered, cursors.covered_after),
    undecided: points_where(edit tx, open, cursors.undecided_after),
  }
}

fn with_reach(reach: fn(Kind?) -> Reach, wanted: Reach) -> Filter {
  kinds: List<Kind?> = [none, :valve, :electrical]
  :any_of(kinds.filter(kind => reach(kind) == wanted).map(kind => of_kind(kind)))
}

// The points for which `Point.kind` returns this.
fn of_kind(kind: Kind?) -> Filter {
  unknown: Filter = :is_null(:field(filters.Name { text: "energy" }))
  electrical = filters.compare("energy", :equal, :text("electrical"))
  match kind {
    none => unknown
    some(:electrical) => electrical
    some(:valve) => :none_of([unknown, electrical])
  }
}

// For a saved rule whose condition can't be read.
fn all_undecided(edit tx: Tx, cursors: Cursors) -> Preview {
  Preview {
    covered: points_where(edit tx, filters.no_rows(), cursors.covered_after),
    undecided: points_where(edit tx, filters.everything(), cursors.undecided_after),
  }
}

// Returns whether `after` would give any point another answer, once it's renamed, than `before`
// gives it now. This takes no account of a point's kind. Only those with the old name are asked
// about, since no point has the new one, and the two conditions treat every other name alike.
pub fn changes_an_answer(edit tx: Tx, rename: Rename, before: Condition, after: Condition) -> Bool {
  was = before.given(rename.attribute, rename.old_name)
  will_be = after.given(rename.attribute, rename.new_name)
  if was == will_be { return false }
  changed: Filter = :all_of([
    filters.compare(rename.attribute.name, :equal, :text(rename.old_name)),
    :any_of([
      just_one_of(surely(was, true), surely(will_be, true)),
      just_one_of(surely(was, false), surely(will_be, false)),
    ]),
  ])

  query = db_query.build("points", changed, [], _ => point_table(), limits)
  row.required(tx.one(query.select_count())) > 0
}

fn just_one_of(a: Filter, b: Filter) -> Filter {
  :any_of([:all_of([a, :none_of([b])]), :all_of([b, :none_of([a])])])
}

// In SQL a missing attribute is a null, and db_query takes a comparison with one to be false. So it
// would say that `not pressure_psi > 3000` covers a point with no pressure. This returns a filter
// for the points where `filter` is known to be `answer`, whatever their missing attributes are.
fn surely(filter: Filter, answer: Bool) -> Filter {
  match filter {
    :all_of(parts) => if answer { all_surely(parts, true) } else { any_surely(parts, false) }
    :any_of(parts) => if answer { any_surely(parts, true) } else { all_surely(parts, false) }
    :none_of(parts) => if answer { all_surely(parts, false) } else { any_surely(parts, true) }
    :compare(attribute, _, _) | :one_of(attribute, _) => if answer {
      filter
    } else {
      :none_of([filter, :is_null(attribute)])
    }
    :is_null(_) | :exists(_, _) => panic("condition.parse refuses these")
  }
}

fn all_surely(parts: [Filter], answer: Bool) -> Filter {
  :all_of(parts.map(part => surely(part, answer)))
}

fn any_surely(parts: [Filter], answer: Bool) -> Filter {
  :any_of(parts.map(part => surely(part, answer)))
}

fn undecided(filter: Filter) -> Filter { :none_of([surely(filter, true), surely(filter, false)]) }

const page_size = 100

// A condition's own size is limited already. These leave room for what `changes_an_answer` makes of
// the largest, which has twelve terms for each of its own.
const limits = db_query.Limits { max_terms: 8000, max_depth: 200 }

fn points_where(edit tx: Tx, filter: Filter, after: Text?) -> PointList {
  query = db_query.build("points", filter, [], _ => point_table(), limits)
  page = query.page_in<Point>(edit tx, db.PageRequest { after, limit: page_size })
  PointList {
    count: row.required(tx.one(query.select_count())),
    items: page.items,
    next: page.next,
  }
}

fn point_table() -> db_query.Table {
  from constants

  db_query.table(
    access.points(),
    fields: [
      column("id", :int),
      column("tag", :text),
      column("energy", :text),
      column("pressure_psi", :decimal),
      column("voltage_v", :decimal),
      column("temperature_f", :decimal),
      column("medium", :text),
      column("area", :text),
    ],
    rule: filters.everything(),
  )
}
