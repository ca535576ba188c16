// The queries that routes take. Any other name is refused, since the library would ignore it, and
// carry out a request that the caller didn't mean.
import error
import format
import json { Json }
import time { Date }
import url
import server/http { InQuery }
import ./history_routes
import ./impact_routes

pub data TimeQuery is http.Query { at: Moment? }

type PageSize = Int where 1 <= it <= 200

// A page has `limit` sellers. With `at`, it has only what held at that time.
pub data HistoryQuery is http.Query { at: Moment?, from: Text = "", limit: PageSize = 100 }

// The days, in UTC, whose sales are counted. By default they're the 30 that end with today.
pub data DaysQuery is http.Query { first_day: Date?, last_day: Date? }

pub fn DaysQuery.days(self, now: Moment) -> (Date, Date) {
  claim if @first_day is some(first) and @last_day is some(last) {
    succeeds == (first <= last) and if succeeds { result == (first, last) }
  }

  last = @last_day else time.date(now)
  first = error.check_field("last_day", @first_day else last.plus_days(-29), "is too early")
  error.check(first <= last, "first_day is after last_day")
  (first, last)
}

const history_names = format.names_of<HistoryQuery, InQuery>()
const time_names = format.names_of<TimeQuery, InQuery>()
const days_names = format.names_of<DaysQuery, InQuery>()

fn path_of(route: Str) -> Text {
  route.cut(' ').1 else panic("a route has a method and a path")
}

const names_by_path = Map.of_pairs([
  (path_of(history_routes.authorizations_route), history_names),
  (path_of(history_routes.discrepancies_route), history_names),
  (path_of(history_routes.declarations_route), history_names),
  (path_of(history_routes.affiliations_route), time_names),
  (path_of(impact_routes.list_preview_route), days_names),
  (path_of(impact_routes.withdrawal_preview_route), days_names),
  (path_of(impact_routes.stakes_route), days_names),
])

// No route that writes takes a query, and nor does one that isn't listed above.
fn takes(route: http.Match, path: Str, name: Str) -> Bool {
  not route.writes and names_by_path.get(path) is some(names) and names.has(name)
}

// Every request but a health check goes through this.
pub data KnownNamesOnly {}

pub KnownNamesOnly is http.Order<Text> {
  fn answer(self, edit arrived: http.Arrived<Text>, steps: http.OrderSteps<Text>) -> http.Response {
    arrived.require_path()
    route = arrived.require_route()
    arrived.require_caller()
    query = arrived.request().target().cut('?').1 else ""
    for param in url.parse_query(query) {
      if not takes(route, arrived.pattern(route), param.name) { return refusal(param.name) }
    }

    arrived.run(steps, route)
  }
}

data Refusal is Json { error: Text, message: Text, field: Text }

// The library's own errors leave `field` out if it's empty, as the name in `?=1` is.
fn refusal(name: Str) -> http.Response {
  message = "{name}: isn't a known query name"
  http.json(400, json.encode(Refusal { error: "unknown_name", message, field: name }))
}
