// Who may do what for a domain. Routes that are only for staff say so by their caller's type.
import error
import time { Date }
import server/http
import server/marks
import server/saved_state { Database }
import ./ledger { Judged, Period, Traffic }
import ./names { Domain }
import ./state { database, staff_role, State }

// Only the manager speaks for a domain. Even staff don't.
pub fn permit_publishing(state: State, member: Str, domain: Domain) {
  claim succeeds == (state.managers.row(domain)?.member == member)

  if not state.is_manager(member, domain) {
    fail error.forbidden("you don't manage this domain", code: "not_manager")
  }
}

// Staff may see everything about a domain too.
pub fn permit_viewing(state: State, caller: http.SignedIn<Text>, domain: Domain) {
  claim succeeds == (caller.role >= staff_role or state.managers.row(domain)?.member == caller.id)

  if caller.role < staff_role { permit_publishing(state, caller.id, domain) }
}

// Permission to see one domain's data, in the state that it was checked against. package.stet
// lets no other module read the ledger, so a route can't forget the check, or make it on an older
// state.
pub check Viewer { pub state: read State, pub domain: Domain }

pub fn viewer_for(state: State, caller: http.SignedIn<Text>, domain: Domain) -> Viewer {
  claim succeeds == (caller.role >= staff_role or state.managers.row(domain)?.member == caller.id)
  claim if succeeds { identical(result.state, state) and result.domain == domain }

  permit_viewing(state, caller, domain)
  Viewer { state, domain }
}

// Every route reads a domain's data through this, as package.stet requires.
pub fn read_domain<T: Copy + Owned>(
  request: http.Request,
  caller: http.SignedIn<Text>,
  domain: Domain,
  look: pure fn(Viewer) -> T fails error.Error allowing marks.Rows,
) -> T {
  // The caller's role dates from when the request signed in. So whatever was read is only shown to
  // someone who may still see it afterward.
  claim if succeeds {
    after Database.read returned _ {
      (last Database.members returned found and (found.get(caller.id)?.role else 0) >= staff_role)
        or permit_publishing(member: caller.id, domain) returned _
    }
  }

  // Even a 404 says something about the data.
  claim after Database.read failed _ { permit_viewing_now(caller.id, domain) called }

  seen = database.read(request, state => look(viewer_for(state, caller, domain))) catch refusal {
    permit_viewing_now(caller.id, domain)
    fail refusal
  }

  permit_viewing_now(caller.id, domain)
  seen
}

fn permit_viewing_now(member: Str, domain: Domain) {
  role = database.members().get(member)?.role else 0  // They may have left.
  if role < staff_role { permit_publishing(database.state(), member, domain) }
}

pub fn Viewer.present(self, clock: Moment) -> Moment {
  @state.register.dates(@domain).present(clock)
}

pub fn Viewer.sale(self, id: Str) -> Judged? {
  claim if @state.is_valid() and result is some(judged) { judged.sale.offer.publisher == @domain }

  @state.ledger.sale(@domain, id)
}

pub fn Viewer.volumes(self, first: Date, last: Date) -> List<Traffic> {
  @state.ledger.volumes(Period { publisher: @domain, first, last })
}
