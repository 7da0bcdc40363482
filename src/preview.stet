// The routes that show which points a rule or a condition covers.
import filters { Filter }
import json { Json }
import server/db { Tx }
import server/http { SignedIn }
import server/row
import server/row_ids
import server/verbs { Verbs }
import ./condition { Condition, ConditionText }
import ./method { Kind }
import ./point { Point }
import ./point_query { surely }
import ./rule { Reach, usual_reach }
import ./versions { Version }

pub fn add_routes(edit router: http.Router<Text>) {
  router.query("GET /rules/:id/preview", preview_rule)
  router.query("GET /preview", preview_condition)
}

// `undecided` has the points that the rule can't be decided for. No procedure that lists one of
// those would be approved.
pub data Preview is Json { covered: PointList, undecided: PointList }

// `count` is for all of the pages.
pub data PointList is Json { count: Int, items: List<Point>, next: Text? }
pub PointList is row_ids.Searchable { skip next }

// Each is the `next` of that list's previous page.
pub data Cursors is http.Query { covered_after: Text? = none, undecided_after: Text? = none }

fn preview_rule(_: SignedIn<Text>, edit tx: Tx, id: Int, cursors: Cursors) -> Preview {
  of_version(edit tx, versions.latest_of(edit tx, id), cursors)
}

data Trial is http.Query { condition: ConditionText, kind: Kind? = none }

// Lets a lead try a condition before saving it.
fn preview_condition(_: SignedIn<Text>, edit tx: Tx, trial: Trial, cursors: Cursors) -> Preview {
  wanted = condition.parse(trial.condition)
  kind = trial.kind else return of_condition(edit tx, wanted, cursors)
  of_rule(edit tx, wanted, point_kind => usual_reach(kind, point_kind), cursors)
}

// A retired rule covers nothing.
pub fn of_version(edit tx: Tx, saved: Version, cursors: Cursors) -> Preview {
  if saved.is_retired {
    return of_condition(edit tx, condition.parse("false"), cursors)
  }

  rule = saved.as_rule()
  readable = rule.condition else return all_undecided(edit tx, cursors)
  of_rule(edit tx, readable, point_kind => rule.reach(point_kind), cursors)
}

// This takes no account of a point's kind.
fn of_condition(edit tx: Tx, wanted: Condition, cursors: Cursors) -> Preview {
  Preview {
    covered: points_where(edit tx, surely(wanted.filter, true), cursors.covered_after),
    undecided: points_where(edit tx, neither_way(wanted.filter), cursors.undecided_after),
  }
}

// `reach` says how the rule bears on each kind of point.
fn of_rule(edit tx: Tx, wanted: Condition, reach: fn(Kind?) -> Reach, cursors: Cursors) -> Preview {
  covered: Filter = :all_of([with_reach(reach, :inside), surely(wanted.filter, true)])
  undecided: Filter = :none_of([with_reach(reach, :outside), covered, surely(wanted.filter, false)])
  Preview {
    covered: points_where(edit tx, covered, cursors.covered_after),
    undecided: points_where(edit tx, undecided, cursors.undecided_after),
  }
}

fn with_reach(reach: fn(Kind?) -> Reach, wanted: Reach) -> Filter {
  kinds: List<Kind?> = [none, :valve, :electrical]
  :any_of(kinds.filter(kind => reach(kind) == wanted).map(kind => of_kind(kind)))
}

// The points for which `Point.kind` returns this.
fn of_kind(kind: Kind?) -> Filter {
  unknown: Filter = :is_null(:field(filters.Name { text: "energy" }))
  electrical = filters.compare("energy", :equal, :text("electrical"))
  match kind {
    none => unknown
    some(:electrical) => electrical
    some(:valve) => :none_of([unknown, electrical])
  }
}

// For a saved rule whose condition can't be read.
fn all_undecided(edit tx: Tx, cursors: Cursors) -> Preview {
  Preview {
    covered: points_where(edit tx, filters.no_rows(), cursors.covered_after),
    undecided: points_where(edit tx, filters.everything(), cursors.undecided_after),
  }
}

fn neither_way(filter: Filter) -> Filter { :none_of([surely(filter, true), surely(filter, false)]) }

const page_size = 100

fn points_where(edit tx: Tx, filter: Filter, after: Text?) -> PointList {
  query = point_query.of(filter)
  page = query.page_in<Point>(edit tx, db.PageRequest { after, limit: page_size })
  PointList {
    count: row.required(tx.one(query.select_count())),
    items: page.items,
    next: page.next,
  }
}
