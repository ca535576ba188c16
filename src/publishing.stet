// What the routes for lists and for declarations share.
import error
import format { Flat }
import json { Json }
import server/http
import ./books { Book }
import ./names { Domain, Seller }
import ./register { Register }
import ./terms { Listing }

// These keep one domain's change from holding up everyone else's.
pub const max_entries = 20_000        // in one list, or one set of declarations
const max_history_per_seller = 1_000  // standing or ended
const max_history_per_domain = 100_000
const max_affiliations = 1_000  // of one publisher, standing or ended

// A submission saves the whole history of each seller that it changes. These leave room for the
// largest one, which takes a few seconds, since a withdrawal must never be refused for its size.
pub const max_change_bytes = 192 << 20
pub const upload = http.Options { max_body: 4 << 20, cpu: 20s, memory: 1 << 30 }

pub data Changes is Json { started: Int, ended: Int, unchanged: Int }

pub fn changes<T: Key + Copy + Owned>(before: Set<T>, after: Set<T>) -> Changes {
  unchanged = after.count(entry => before.has(entry))
  Changes { started: after.size - unchanged, ended: before.size - unchanged, unchanged }
}

// What a submission did. Each of `unreadable` says where the flaw is, and what.
pub data Receipt<Flawed> { effective_at: Moment, changes: Flat<Changes>, unreadable: List<Flawed> }
pub Receipt<Flawed: Json> is Json

pub fn receipt<T: Key + Copy + Owned, Flawed>(
  before: Set<(Seller, T)>,
  after: Set<(Seller, T)>,
  effective_at: Moment,
  take unreadable: List<Flawed>,
) -> Receipt<Flawed> {
  Receipt { effective_at, changes: Flat(changes(before, after)), unreadable }
}

data NothingReadable<Flawed> { error: Text, message: Text, unreadable: List<Flawed> }
NothingReadable<Flawed: Json> is Json

// An error page or an empty upload is far likelier than a wish to withdraw everything.
pub fn nothing_readable<Flawed: Json + Copy>(unreadable: [Flawed]) -> http.Response {
  message = "nothing in it could be used, so nothing changed; to withdraw everything, use DELETE"
  body = NothingReadable { error: "nothing_readable", message, unreadable: copy unreadable }
  http.json(422, json.encode(body))
}

// Whoever sends a body probably means to withdraw only what it names.
pub fn check_no_body(body: http.Body) {
  error.check(body.bytes.is_empty(), "a DELETE withdraws everything, so it takes no body")
}

pub fn check_entry_count(count: Int) {
  if count > max_entries {
    fail error.new(413, "it has more than {max_entries} lines or entries", code: "too_many_entries")
  }
}

// Ending an entry adds nothing to a history, so this never refuses a plain withdrawal.
pub fn check_quota<T: Key + Copy + Owned>(book: Book<T>, author: Domain) {
  var total = 0
  for row in book.rows.all().under(author) {
    size = row.value().size()
    total += size
    if size > max_history_per_seller or total > max_history_per_domain {
      fail error.conflict(
        "the history of this domain, or of a seller in it, is full",
        code: "history_full",
      )
    }
  }
}

// A preview calls this too, on a copy. So any new reason to refuse a list belongs here.
pub fn submit_list(edit register: Register, publisher: Domain, listing: Listing, clock: Moment) {
  claim succeeds
    == ((old register).dates(publisher).next_date(clock) <= clock + 1m
      and (check_quota(register.authorizations, publisher) succeeds)
      and register.affiliations.history_size(publisher) <= 1_000)

  register.publish_list(publisher, listing, clock)
  check_quota(register.authorizations, publisher)
  if register.affiliations.history_size(publisher) > max_affiliations {
    fail error.conflict("the history of this domain's affiliations is full", code: "history_full")
  }
}

// Fails just as submitting the list would.
pub fn try_list(register: Register, publisher: Domain, listing: Listing, clock: Moment) {
  var trial = copy register

  // allow(lost-edit): a preview changes nothing
  submit_list(edit trial, publisher, listing, clock)
}

type PageSize = Int where 1 <= it <= 200

// A page has `limit` sellers. With `at`, it has only what held at that time.
pub data HistoryQuery is http.Query { at: Moment?, from: Text = "", limit: PageSize = 100 }
