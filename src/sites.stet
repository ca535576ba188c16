// Which site a check or a sale is for, given the name that it has as its publisher. A name such as
// www.news.example stands for its bare name, news.example, until the date of its own first list.
// Every other name stands for itself.
part proofs/sites

import server/marks
import server/store
import ./chains { first_bad_link, is_sound, Offer }
import ./history { History }
import ./names { Domain, Seller }
import ./register { Register }
import ./terms { Listing, Terms }

pub spec fn is_www_name(name: Domain, bare: Domain) -> Bool {
  Text(name) == "www." + Text(bare) and not Text(bare).starts_with("www.")
}

// Returns news.example for www.news.example, and none for www.example or www.www.news.example.
pub fn bare_name(name: Domain) -> Domain? {
  claim every bare: Domain { (result == bare) == is_www_name(name, bare) }

  rest = try Text(name).strip_prefix("www.")
  if rest.starts_with("www.") { none } else { Domain.of(rest) }
}

// The site that the name stands for at that time.
pub fn site_at(register: Register, name: Domain, at: Moment) -> Domain {
  claim result == name or (is_www_name(name, result) and not register.has_had_list(name, at))
  claim every bare: Domain {
    if is_www_name(name, bare) and not register.has_had_list(name, at) { result == bare }
  }

  bare = bare_name(name) else return name
  if is_separate(register, name, at) { name } else { bare }
}

// Every site that the name may stand for, at one time or another.
pub fn possible_sites(name: Domain) -> List<Domain> {
  if bare_name(name) is some(bare) { [name, bare] } else { [name] }
}

// With no time, a check goes by the name's own present, which is never before its first list.
pub fn site_for_check(register: Register, name: Domain, sold_at: Moment?, clock: Moment) -> Domain {
  site_at(register, name, sold_at else register.dates(name).present(clock))
}

// A sale that's sent again stays where it went before. The name's first list may since have been
// dated at or before the sale, but a retry mustn't be judged or counted again.
pub fn site_for_sale(
  register: Register,
  name: Domain,
  sold_at: Moment,
  went_to: pure fn(Domain) -> Bool allowing marks.Rows,
) -> Domain {
  bare = bare_name(name) else return name

  // The www name goes first, since earlier releases may have recorded it for both, in this order.
  if went_to(name) { return name }
  if went_to(bare) { return bare }
  site_at(register, name, sold_at)
}

// The site that a list at that time would take the name away from, if there is one.
pub fn separates_from(register: Register, name: Domain, at: Moment) -> Domain? {
  site = site_at(register, name, at)
  if site == name { none } else { site }
}

// Each sale under a www name asks when that name's first list was, which mustn't take a walk over
// the list. Nobody asks it of other publishers, so their authorizations are left out.
pub data WwwIndexes { first_listed: store.Index<(Domain, Moment)> }

pub WwwIndexes is store.Indexes<(Domain, Seller), History<Terms>> {
  fn add_keys(edit self, key: (Domain, Seller), history: History<Terms>) {
    if Text(key.0).starts_with("www.") and history.first_date() is some(date) {
      @first_listed.add((key.0, date))
    }
  }
}

// Returns whether the www name had had a list by that time, even if none of it still stands.
fn is_separate(register: Register, www: Domain, at: Moment) -> Bool {
  proved require Text(www).starts_with("www.")
  claim result == register.has_had_list(www, at)

  key = oldest_row(register, www) else return false
  rows = register.authorizations.rows
  rows.read(key, history => history.first_date() is some(date) and date <= at) else false
}

// Returns the key of a row of authorizations that's as old as any that the www name has.
fn oldest_row(register: Register, www: Domain) -> (Domain, Seller)? {
  spec rows = register.authorizations.rows

  proved require Text(www).starts_with("www.")
  claim if result is some(key) { key.0 == www }
  claim every seller: Seller {
    if rows.row((www, seller)) is some(history) and history.first_date() is some(date) {
      result is some(key)
        and rows.row(key) is some(oldest)
        and oldest.first_date() is some(first)
        and first <= date
    }
  }

  register.authorizations.rows.all_by(it => it.first_listed).under(www).limit(1).keys().first()
}
