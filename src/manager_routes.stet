// The routes by which staff say who speaks for each domain.
import error
import json { Json }
import server/http { Request, Response, Staff }
import server/verbs { Verbs }
import ./names { Domain }
import ./state { database, Manager }

pub fn add_routes(edit router: http.Router<Text>) {
  router.read("GET /domains/:domain/manager", show)
  router.write("PUT /domains/:domain/manager", appoint)
  router.write("DELETE /domains/:domain/manager", dismiss)
}

// This takes an id and not a name, since a stranger could have signed up under the expected name.
data Appointment is Json { member: Text }

fn appoint(caller: Staff<Text>, request: Request, domain: Domain, new: Appointment) -> Response {
  database.write(request, caller, (state, tx) => {
    member = error.check_field("member", tx.members.get(new.member), "must be a member's id")
    state.managers.put(domain, Manager { member: member.id })
    http.empty(204)
  })
}

fn show(_: Staff<Text>, domain: Domain) -> Appointment {
  Appointment { member: error.found(database.state().managers.get(domain)).member }
}

// The domain's list and declarations stay in force.
fn dismiss(caller: Staff<Text>, request: Request, domain: Domain) -> Response {
  database.write(request, caller, (state, _) => {
    state.managers.remove(domain)
    http.empty(204)
  })
}
