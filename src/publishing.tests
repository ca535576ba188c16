import json
import ./names { AccountId, Format, Region, Seller }
import ./terms { Affiliation, Holder, Terms }

// One submission may touch every row that a domain has, and each is then saved whole. This measures
// them as JSON, which is longer than the store's format.
test "the largest history of a domain fits in one change" {
  domain = Domain(List.filled(4, "a".repeat(63)).join(".")[..253])
  key = (domain, Seller { system: domain, account: AccountId("a".repeat(128)) })
  regions =
    List.filled_by(1 << 16, code => Region(u16(code))).filter(it => Region.read(it.text()) == it)
  terms = Terms { relationship: :reseller, regions, formats: Format.all, resale: 1 << 56 }
  holder = Holder { domain, seller_type: :intermediary }
  dates = [Clock.now(), Clock.now()]
  entry = max(json.encode(terms).size, json.encode(holder).size) + json.encode(dates).size

  // A submission touches only the sellers that it names, and those that the last one did.
  keys = 2 * max_entries * json.encode(key).size
  house = Affiliation { role: :sales_house, domain, region: regions[0] }
  affiliations = domain.text().size + max_affiliations * json.encode((house, dates)).size
  expect max_history_per_domain * entry + keys + affiliations <= max_change_bytes
}
