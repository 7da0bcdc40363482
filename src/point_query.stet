// Finds the points that fit a filter. The database works that out, so the registry can be any size.
import filters { Filter }
import server/db_query { Query, column }
import ./access

// A condition's own size is limited already. These leave room for what a rename makes of the
// largest, which has twelve terms for each of its own.
const limits = db_query.Limits { max_terms: 8000, max_depth: 200 }

pub fn of(filter: Filter) -> Query {
  db_query.build("points", filter, [], _ => point_table(), limits)
}

fn point_table() -> db_query.Table {
  from constants

  db_query.table(
    access.points(),
    fields: [
      column("id", :int),
      column("tag", :text),
      column("energy", :text),
      column("pressure_psi", :decimal),
      column("voltage_v", :decimal),
      column("temperature_f", :decimal),
      column("medium", :text),
      column("area", :text),
    ],
    rule: filters.everything(),
  )
}

// In SQL a missing attribute is a null, and db_query takes a comparison with one to be false. So it
// would say that `not pressure_psi > 3000` covers a point with no pressure. This returns a filter
// for the points where `filter` is known to be `answer`, whatever their missing attributes are.
pub fn surely(filter: Filter, answer: Bool) -> Filter {
  match filter {
    :all_of(parts) => if answer { all_surely(parts, true) } else { any_surely(parts, false) }
    :any_of(parts) => if answer { any_surely(parts, true) } else { all_surely(parts, false) }
    :none_of(parts) => if answer { all_surely(parts, false) } else { any_surely(parts, true) }
    :compare(attribute, _, _) | :one_of(attribute, _) => if answer {
      filter
    } else {
      :none_of([filter, :is_null(attribute)])
    }
    :is_null(_) | :exists(_, _) => panic("condition.parse refuses these")
  }
}

fn all_surely(parts: [Filter], answer: Bool) -> Filter {
  :all_of(parts.map(part => surely(part, answer)))
}

fn any_surely(parts: [Filter], answer: Bool) -> Filter {
  :any_of(parts.map(part => surely(part, answer)))
}
