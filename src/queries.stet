// Refuses a query name that a request's route doesn't take. The library would ignore it, and carry
// out a request that the caller didn't mean.
import format
import json { Json }
import url
import server/http { InQuery }
import ./history_routes { TimeQuery }
import ./publishing { HistoryQuery }
import ./reports { DaysQuery }

const history_names = format.names_of<HistoryQuery, InQuery>()
const time_names = format.names_of<TimeQuery, InQuery>()
const days_names = format.names_of<DaysQuery, InQuery>()

// No route that writes takes a query, and nor does one that isn't here.
fn names_taken(route: http.Match, pattern: Str) -> [Str] {
  if route.writes { return [] }
  match pattern {
    "/publishers/:domain/authorizations" => history_names
    "/publishers/:domain/discrepancies" => history_names
    "/systems/:domain/declarations" => history_names
    "/publishers/:domain/affiliations" => time_names
    "/publishers/:domain/previews/list" => days_names
    "/publishers/:domain/previews/withdrawal" => days_names
    "/publishers/:domain/stakes" => days_names
    else => []
  }
}

// Every request but a health check goes through this.
pub data KnownNamesOnly {}

pub KnownNamesOnly is http.Order<Text> {
  fn answer(self, edit arrived: http.Arrived<Text>, steps: http.OrderSteps<Text>) -> http.Response {
    arrived.require_path()
    route = arrived.require_route()
    arrived.require_caller()
    taken = names_taken(route, arrived.pattern(route))
    query = arrived.request().target().cut('?').1 else ""
    if url.parse_query(query).first_where(param => not taken.has(param.name)) is some(unknown) {
      return refusal(unknown.name)
    }

    arrived.run(steps, route)
  }
}

data Refusal is Json { error: Text, message: Text, field: Text }

// The library's own errors leave `field` out if it's empty, as the name in `?=1` is.
fn refusal(name: Str) -> http.Response {
  message = "{name}: isn't a known query name"
  http.json(400, json.encode(Refusal { error: "unknown_name", message, field: name }))
}
