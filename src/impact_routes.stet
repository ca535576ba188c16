// The routes that show what a withdrawal would cut off. None of them changes anything.
import json { Json }
import server/http { Request, Response, SignedIn }
import server/verbs { Verbs }
import ./access
import ./names { Domain }
import ./previews { Preview }
import ./queries { DaysQuery }
import ./stakes { Stakes }
import ./state { database }
import ./uploads { NothingReadable }
import ./withdrawals { Target }

// queries.stet lists the query names that each of these takes.
pub const list_preview_route = "POST /publishers/:domain/previews/list"
pub const withdrawal_preview_route = "POST /publishers/:domain/previews/withdrawal"
pub const stakes_route = "GET /publishers/:domain/stakes"

pub fn add_routes(edit router: http.Router<Text>) {
  // A report holds each distinct offer of its days in memory, at about 1 KB apiece.
  options = http.Options { max_body: uploads.max_body, cpu: 2s, memory: 1 << 30, slow: :finish }
  router.with(options, group => {
    group.read(list_preview_route, preview_list)
    group.read(withdrawal_preview_route, preview_withdrawal)
    group.read(stakes_route, show_stakes)
  })
}

fn preview_list(
  caller: SignedIn<Text>,
  request: Request,
  domain: Domain,
  query: DaysQuery,
  body: http.Body,
) -> Response {
  // The read checks this too. Here it keeps a stranger's list from being parsed.
  access.permit_viewing(database.state(), caller, domain)
  proposed = uploads.read_list(request, body) catch NothingReadable(refusal) {
    return refusal.response()
  }

  clock = Clock.now()
  preview = access.read_domain(request, caller, domain, viewer => {
    previews.of_list(viewer, proposed, query, clock)
  })

  http.json_of(200, preview)
}

data Withdrawal is Json { withdraw: List<Target> }

fn preview_withdrawal(
  caller: SignedIn<Text>,
  request: Request,
  domain: Domain,
  query: DaysQuery,
  withdrawal: Withdrawal,
) -> Preview {
  clock = Clock.now()
  access.read_domain(request, caller, domain, viewer => {
    previews.of_withdrawal(viewer, withdrawal.withdraw, query, clock)
  })
}

fn show_stakes(
  caller: SignedIn<Text>,
  request: Request,
  domain: Domain,
  query: DaysQuery,
) -> Stakes {
  clock = Clock.now()
  access.read_domain(request, caller, domain, viewer => stakes.report(viewer, query, clock))
}
