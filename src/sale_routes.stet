// The routes that judge sales chains, and record them.
import error
import format { Flat }
import json { Json }
import server/http { Request, Response, SignedIn, Staff }
import server/verbs { Verbs }
import ./access
import ./chains { BadLink, Offer }
import ./dates
import ./in_flight
import ./ledger { Impressions, Refusal, Sale, SaleId }
import ./names { Domain }
import ./sites
import ./state { database }

pub fn add_routes(edit router: http.Router<Text>) {
  // allow(mass-assignment): the caller names the whole offer, which is only judged
  router.read("POST /checks", check_chain)
  router.read("GET /publishers/:domain/sales/:id*", show_sale)
  router.with(http.Options { max_body: 4 << 20, cpu: 2s }, group => {
    // allow(mass-assignment): the caller names the whole offer, and the verdict is stored apart
    group.write("POST /sales", record_sales)
  })
}

// Revisions are dated in whole milliseconds, so this changes no verdict. Without it, a sale from
// earlier in this millisecond would seem to be in the future.
fn whole_ms(time: Moment) -> Moment { time.round_down(1ms) }

data Question is Json { offer: Flat<Offer>, sold_at: Moment? }

data Verdict { passed: Bool, first_bad_link: BadLink? }
Verdict is Json { writes_null = true }

fn Verdict.of(take first_bad_link: BadLink?) -> Verdict {
  Verdict { passed: first_bad_link is none, first_bad_link }
}

// Judges a chain without recording it, at the present unless it has a time.
fn check_chain(caller: SignedIn<Text>, request: Request, question: Question) -> Verdict {
  (sent, clock) = (question.offer.value, Clock.now())
  in_flight.wait_for(sent.chain.map(seller => seller.system) + sites.possible_sites(sent.publisher))
  site = sites.site_for_check(database.state().register, sent.publisher, question.sold_at, clock)
  access.read_domain(request, caller, site, viewer => {
    present = viewer.present(clock)
    sold_at = whole_ms(question.sold_at else present)
    if sold_at > present {
      fail error.bad_request("sold_at is in the future", code: "future_sale")
    }

    offer = Offer { ..sent, publisher: viewer.domain }
    Verdict.of(chains.first_bad_link(viewer.state.register, offer, sold_at))
  })
}

data SaleJson is Json { id: SaleId, offer: Flat<Offer>, sold_at: Moment, impressions: Impressions }

type SomeSales = List<SaleJson> where 1 <= it.size <= 500, "must have 1 to 500 sales"

data Batch is Json { sales: SomeSales }
data SaleResult is Json { id: Text, verdict: Flat<Verdict>, is_repeat: Bool }
data BatchResult is Json { results: List<SaleResult> }

// A sale whose chain fails is recorded too. But if any sale is refused, none is recorded.
fn record_sales(caller: Staff<Text>, request: Request, batch: Batch) -> Response {
  database.write(request, caller, (state, _) => {
    clock = dates.read_clock()
    var results = List<SaleResult>()
    for index, sent in batch.sales {
      sale = Sale {
        offer: sent.offer.value,
        sold_at: whole_ms(sent.sold_at),
        impressions: sent.impressions,
      }

      outcome = state.ledger.resolve_and_record(
        edit state.register,
        sent.id,
        sale,
        clock,
      ) catch refusal {
        fail refusal_error(refusal, index)
      }

      verdict = Flat(Verdict.of(outcome.first_bad_link))
      results.push(SaleResult { id: sent.id, verdict, is_repeat: outcome.is_repeat })
    }

    http.json_of(200, BatchResult { results })
  })
}

fn refusal_error(refusal: Refusal, index: Int) -> error.Error {
  match refusal {
    :future_sale =>
      error.bad_request("sales[{index}].sold_at is in the future", code: "future_sale")
    :id_in_use => error.conflict("sales[{index}].id belongs to a different sale", code: "id_in_use")
  }
}

data RecordedSale is Json { sale: Flat<SaleJson>, verdict: Flat<Verdict> }

fn show_sale(
  caller: SignedIn<Text>,
  request: Request,
  domain: Domain,
  id: http.WithSlashes,
) -> RecordedSale {
  sale_id = error.found(SaleId.of(id.text))
  access.read_domain(request, caller, domain, viewer => {
    judged = error.found(viewer.sale(sale_id))
    Sale { offer, sold_at, impressions } = judged.sale
    sale = SaleJson { id: sale_id, offer: Flat(offer), sold_at, impressions }
    RecordedSale { sale: Flat(sale), verdict: Flat(Verdict.of(judged.first_bad_link)) }
  })
}
