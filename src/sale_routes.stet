// The routes that judge sales chains.
import error
import format { Flat }
import json { Json }
import server/http { Request, SignedIn }
import server/verbs { Verbs }
import ./access
import ./chains { BadLink, Offer }
import ./state { database }

pub fn add_routes(edit router: http.Router<Text>) { router.read("POST /checks", check_chain) }

data Question is Json { offer: Flat<Offer>, sold_at: Moment? }

data Verdict { passed: Bool, first_bad_link: BadLink? }
Verdict is Json { writes_null = true }

fn Verdict.of(take first_bad_link: BadLink?) -> Verdict {
  Verdict { passed: first_bad_link is none, first_bad_link }
}

// Judges a chain without recording it, at the present unless it has a time.
fn check_chain(caller: SignedIn<Text>, request: Request, question: Question) -> Verdict {
  (offer, clock) = (question.offer.value, Clock.now())
  database.read(request, state => {
    access.permit_viewing(state, caller, offer.publisher)
    present = state.register.present(clock)
    sold_at = question.sold_at else present
    if sold_at > present {
      fail error.bad_request("sold_at is in the future", code: "future_sale")
    }

    Verdict.of(chains.first_bad_link(state.register, offer, sold_at))
  })
}
