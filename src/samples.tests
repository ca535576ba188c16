// Short ways for tests to write times, sellers and lists.
import ./ads_txt
import ./names { AccountId, Domain, Seller }
import ./register { Register }

pub fn second(n: Int) -> Moment { Moment.epoch() + 1s * n }

// Reads "ssp/1" as account 1 at ssp.example.
pub fn seller(text: Str) -> Seller {
  (system, account) = text.cut('/')
  Seller { system: Domain("{system}.example"), account: AccountId(account else "") }
}

pub fn publish(edit register: Register, publisher: Str, list: Str, at: Int) {
  reading = ads_txt.read_list(ads_txt.split_lines(list.bytes))
  register.publish_list(Domain(publisher), reading.grants, second(at)) catch e { panic("{e}") }
}
