// The routes by which a manager replaces or withdraws their domain's list or declarations.
import error
import format { Flat }
import json { Json }
import server/http { Request, Response, SignedIn }
import server/verbs { Verbs }
import ./access
import ./ads_txt { UnreadableLine }
import ./dates
import ./in_flight
import ./names { Domain }
import ./publishing
import ./register { Register }
import ./sellers_json { UnreadableEntry }
import ./state { database }
import ./uploads { NothingReadable }

pub fn add_routes(edit router: http.Router<Text>) {
  // These leave room for the largest change, which takes a few seconds.
  options = http.Options { max_body: uploads.max_body, cpu: 20s, memory: 1 << 30 }
  router.with(options, group => {
    group.write("PUT /publishers/:domain/list", put_list)
    group.write("DELETE /publishers/:domain/list", delete_list)
    group.write("PUT /systems/:domain/declarations", put_declarations)
    group.write("DELETE /systems/:domain/declarations", delete_declarations)
  })
}

type Submission = list(ads_txt.Reading) | declarations(sellers_json.Reading)

fn put_list(caller: SignedIn<Text>, request: Request, domain: Domain, body: http.Body) -> Response {
  submit(caller, request, domain, () => :list(uploads.read_list(request, body)))
}

fn delete_list(
  caller: SignedIn<Text>,
  request: Request,
  domain: Domain,
  body: http.Body,
) -> Response {
  submit(caller, request, domain, () => withdrawal(body, :list(ads_txt.Reading {})))
}

fn put_declarations(
  caller: SignedIn<Text>,
  request: Request,
  domain: Domain,
  body: http.Body,
) -> Response {
  submit(caller, request, domain, () => :declarations(uploads.read_declarations(request, body)))
}

fn delete_declarations(
  caller: SignedIn<Text>,
  request: Request,
  domain: Domain,
  body: http.Body,
) -> Response {
  submit(caller, request, domain, () => withdrawal(body, :declarations(sellers_json.Reading {})))
}

// A DELETE submits an empty list or no declarations. Whoever sends a body with it probably means to
// withdraw only what that names.
fn withdrawal(body: http.Body, take empty: Submission) -> Submission {
  error.check(body.bytes.is_empty(), "a DELETE withdraws everything, so it takes no body")
  empty
}

// Every submission is saved here.
fn submit(
  caller: SignedIn<Text>,
  request: Request,
  domain: Domain,
  read_body: fn() -> Submission fails error.Error | NothingReadable,
) -> Response {
  // The change checks this too. Here it keeps a stranger from having a body parsed, or holding up
  // the domain's checks.
  access.permit_publishing(database.state(), caller.id, domain)
  submission = read_body() catch NothingReadable(refusal) { return refusal.response() }

  in_flight.track(domain, () => database.write(request, caller, (state, tx) => {
    access.permit_publishing(state, tx.user_id, domain)
    clock = dates.read_clock()
    match submission {
      :list(reading) => http.json_of(200, apply_list(edit state.register, domain, reading, clock))
      :declarations(reading) =>
        http.json_of(200, apply_declarations(edit state.register, domain, reading, clock))
    }
  }))
}

data Changes is Json { started: Int, ended: Int, unchanged: Int }

fn changes<T: Key + Copy + Owned>(before: Set<T>, after: Set<T>) -> Changes {
  unchanged = after.count(entry => before.has(entry))
  Changes { started: after.size - unchanged, ended: before.size - unchanged, unchanged }
}

data ListReceipt is Json {
  effective_at: Moment,
  authorizations: Flat<Changes>,
  unreadable: List<UnreadableLine>,
  affiliations: Changes,
}

fn apply_list(
  edit register: Register,
  publisher: Domain,
  reading: ads_txt.Reading,
  clock: Moment,
) -> ListReceipt {
  authorized = register.authorizations.standing(publisher)
  affiliated = register.affiliations.standing(publisher)
  publishing.submit_list(edit register, publisher, reading.listing, clock)
  ListReceipt {
    effective_at: register.dates(publisher).revised,
    authorizations: Flat(changes(authorized, register.authorizations.standing(publisher))),
    unreadable: reading.unreadable,
    affiliations: changes(affiliated, register.affiliations.standing(publisher)),
  }
}

data DeclarationsReceipt is Json {
  effective_at: Moment,
  declarations: Flat<Changes>,
  unreadable: List<UnreadableEntry>,
}

fn apply_declarations(
  edit register: Register,
  system: Domain,
  reading: sellers_json.Reading,
  clock: Moment,
) -> DeclarationsReceipt {
  declared = register.declarations.standing(system)
  publishing.submit_declarations(edit register, system, reading.declarations, clock)
  DeclarationsReceipt {
    effective_at: register.dates(system).revised,
    declarations: Flat(changes(declared, register.declarations.standing(system))),
    unreadable: reading.unreadable,
  }
}
