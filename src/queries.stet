// Refuses a query name that a request's route doesn't take. The library would ignore it, and carry
// out a request that the caller didn't mean.
import error
import format
import url
import server/http { InQuery }
import ./list_routes { TimeQuery }
import ./publishing { HistoryQuery }
import ./reports { DaysQuery }

const history_names = format.names_of<HistoryQuery, InQuery>()
const time_names = format.names_of<TimeQuery, InQuery>()
const days_names = format.names_of<DaysQuery, InQuery>()

// No route that writes takes a query, and nor does one that isn't here.
fn names_taken(route: http.Match, pattern: Str) -> [Str] {
  if route.writes { return [] }
  match pattern {
    "/publishers/:domain/authorizations" => history_names
    "/publishers/:domain/discrepancies" => history_names
    "/systems/:domain/declarations" => history_names
    "/publishers/:domain/affiliations" => time_names
    "/publishers/:domain/previews/list" => days_names
    "/publishers/:domain/previews/withdrawal" => days_names
    "/publishers/:domain/stakes" => days_names
    else => []
  }
}

// Every request but a health check goes through this.
pub data KnownNamesOnly {}

pub KnownNamesOnly is http.Order<Text> {
  fn answer(self, edit arrived: http.Arrived<Text>, steps: http.OrderSteps<Text>) -> http.Response {
    arrived.require_path()
    route = arrived.require_route()
    arrived.require_caller()
    check_names(arrived.request().target(), names_taken(route, arrived.pattern(route)))
    arrived.run(steps, route)
  }
}

fn check_names(target: Str, taken: [Str]) {
  query = target.cut('?').1 else return
  if url.parse_query(query).first_where(param => not taken.has(param.name)) is some(unknown) {
    refusal = error.bad_request("isn't a known query name", code: "unknown_name")
    fail error.with_field(refusal, unknown.name)
  }
}
