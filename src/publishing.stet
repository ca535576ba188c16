// Applies a list or declarations to the register, within the limits on what a domain may store.
import error
import ./books { Book, RowIndexes }
import ./names { Domain }
import ./register { Register }
import ./terms { Declaration, Listing }
import ./time_rules { is_clock_behind }

// These keep one domain's change from holding up everyone else's.
pub const max_entries = 20_000        // in one list, or one set of declarations
const max_history_per_seller = 1_000  // standing or ended
const max_history_per_domain = 100_000
const max_affiliations = 1_000  // of one publisher, standing or ended

// A submission saves the whole history of each seller that it changes. This leaves room for the
// largest one, since a withdrawal must never be refused for its size.
pub const max_change_bytes = 192 << 20

// Ending an entry adds nothing to a history, so this never refuses a plain withdrawal.
fn check_quota<T: Key + Copy + Owned, By: RowIndexes<T>>(book: Book<T, By>, author: Domain) {
  var total = 0
  for row in book.rows.all().under(author) {
    size = row.value().size()
    total += size
    if size > max_history_per_seller or total > max_history_per_domain {
      fail error.conflict(
        "the history of this domain, or of a seller in it, is full",
        code: "history_full",
      )
    }
  }
}

// A preview calls this too, on a copy. So any new reason to refuse a list belongs here.
pub fn submit_list(edit register: Register, publisher: Domain, listing: Listing, clock: Moment) {
  claim succeeds
    == (not is_clock_behind(old register, publisher, clock)
      and (check_quota(register.authorizations, publisher) succeeds)
      and register.affiliations.history_size(publisher) <= 1_000)

  register.publish_list(publisher, listing, clock)
  check_quota(register.authorizations, publisher)
  if register.affiliations.history_size(publisher) > max_affiliations {
    fail error.conflict("the history of this domain's affiliations is full", code: "history_full")
  }
}

// Fails just as submitting the list would.
pub fn try_list(register: Register, publisher: Domain, listing: Listing, clock: Moment) {
  var trial = copy register

  // allow(lost-edit): a preview changes nothing
  submit_list(edit trial, publisher, listing, clock)
}

pub fn submit_declarations(
  edit register: Register,
  system: Domain,
  declared: Set<Declaration>,
  clock: Moment,
) {
  register.publish_declarations(system, declared, clock)
  check_quota(register.declarations, system)
}
