// Who may do what for a domain. Routes that are only for staff say so by their caller's type.
import error
import server/http
import ./names { Domain }
import ./state { staff_role, State }

// Only the manager speaks for a domain. Even staff don't.
pub fn permit_publishing(state: State, member: Str, domain: Domain) {
  claim succeeds == (state.managers.row(domain)?.member == member)

  if not state.is_manager(member, domain) {
    fail error.forbidden("you don't manage this domain", code: "not_manager")
  }
}

// Staff may see everything about a domain too.
pub fn permit_viewing(state: State, caller: http.SignedIn<Text>, domain: Domain) {
  claim succeeds == (caller.role >= staff_role or state.managers.row(domain)?.member == caller.id)

  if caller.role < staff_role { permit_publishing(state, caller.id, domain) }
}
