// Reads an advertising system's declarations, which are a sellers.json file:
//
//     {"sellers": [{"seller_id": "1234", "seller_type": "PUBLISHER", "domain": "news.example"}]}
//
// Other fields are ignored. As with a list's lines, one bad entry doesn't spoil the rest.
import json { Json }
import ./names { AccountId, Domain }
import ./terms { Declaration, Holder, SellerType }

pub type Flaw = bad_seller_id | bad_seller_type | bad_domain

pub data UnreadableEntry is Json { entry: Int, reason: Flaw }  // The first entry is 1.

pub data Reading { declarations: Set<Declaration> = Set(), unreadable: List<UnreadableEntry> = [] }

pub fn read_entries(entries: [json.Node]) -> Reading {
  var reading = Reading {}
  for index, entry in entries {
    declaration = read_entry(entry) catch reason {
      reading.unreadable.push(UnreadableEntry { entry: index + 1, reason })
      continue
    }

    reading.declarations.add(declaration)
  }

  reading
}

fn read_entry(entry: json.Node) -> Declaration {
  account = read_account(entry.at("seller_id")) else fail Flaw.bad_seller_id
  type_name = entry.at("seller_type").as_text() else fail Flaw.bad_seller_type
  seller_type = SellerType.from_name(type_name.trim().lower_ascii()) else fail Flaw.bad_seller_type

  // A confidential entry has no domain, so it can't confirm any handoff.
  domain_name = entry.at("domain").as_text() else fail Flaw.bad_domain
  domain = Domain.read(domain_name.trim()) else fail Flaw.bad_domain
  Declaration { account, holder: Holder { domain, seller_type } }
}

// Some systems write their ids as numbers.
fn read_account(id: json.Node) -> AccountId? {
  if id.as_int() is some(number) { return AccountId.read("{number}") }
  AccountId.read((try id.as_text()).trim())
}
