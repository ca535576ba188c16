// Short ways for tests to write times, sellers and lists, and to try the rules of the store.
import server/saved_state
import ./ads_txt
import ./chains { Offer }
import ./names { AccountId, Domain, Region, Seller }
import ./register { Register }
import ./state { State }
import ./terms { Affiliation, Declaration, Holder, SellerType }

pub fn second(n: Int) -> Moment { Moment.epoch() + 1s * n }

// Reads "ssp/1" as account 1 at ssp.example.
pub fn seller(text: Str) -> Seller {
  (system, account) = text.cut('/')
  Seller { system: Domain("{system}.example"), account: AccountId(account else "") }
}

pub fn owner(name: Str) -> Affiliation {
  Affiliation { role: :owner, domain: Domain("{name}.example") }
}

pub fn sales_house(name: Str, country: Str = "") -> Affiliation {
  Affiliation { role: :sales_house, domain: Domain("{name}.example"), region: Region.read(country) }
}

// A video ad on news.example, sold along a chain such as "ssp/1 adx/2".
pub fn offer(chain: Str, country: Str = "US") -> Offer {
  region = Region.read(country) else panic("that isn't a country")
  Offer {
    publisher: Domain("news.example"),
    region,
    format: :video,
    chain: chain.words().map(seller),
  }
}

pub fn publish(edit register: Register, publisher: Str, list: Str, at: Int) {
  reading = ads_txt.read_list(ads_txt.split_lines(list.bytes))
  register.publish_list(Domain(publisher), reading.listing, second(at)) catch e { panic("{e}") }
}

// Each entry is an account at SYSTEM.example, its type, and the NAME of its holder, NAME.example.
pub fn declare(edit register: Register, system: Str, entries: [(Str, SellerType, Str)], at: Int) {
  declared = entries.map(((account, seller_type, name)) => Declaration {
    account: AccountId(account),
    holder: Holder { domain: Domain("{name}.example"), seller_type },
  })

  register.publish_declarations(Domain("{system}.example"), Set.of(declared), second(at)) catch e {
    panic("{e}")
  }
}

// Returns the rule in `State.rules` that this member would break by making the change.
pub fn broken_rule(before: State, after: State, member: Str, role: Int) -> Text? {
  var tx = saved_state.fake_tx(member, Moment.epoch(), role)
  saved_state.run_rules(before, after, edit tx)
  (tx.broken_rule?.text()).map(line => copy Str(line))
}

pub fn keeps_rules(before: State, after: State, member: Str, role: Int) -> Bool {
  broken_rule(before, after, member, role) is none
}
