// The submissions that are being saved. One is dated before anyone can read it, so a check of a
// later time has to wait for it.
import error
import tasks
import ./names { Domain }

pub locked port InFlight = Submissions

// Each submission has a number, and an author.
pub port type Submissions { authors: Map<Int, Domain> = Map(), next_number: Int = 0 }

pub fn Submissions.new() -> Submissions { Submissions {} }

unique type Ticket { number: Int } cleanup InFlight.end(number)

const ended = tasks.Notify.new()

internal fn Submissions.begin(edit self, author: Domain) -> Ticket {
  number = @next_number
  @next_number += 1
  @authors[number] = author
  Ticket { number }
}

internal fn Submissions.end(edit self, number: Int) {
  @authors.swap_remove(number)
  ended.wake_all()
}

internal fn Submissions.numbers_by(self, authors: [Domain]) -> List<Int> {
  @authors.filter_map((number, author) => if authors.has(author) { number } else { none })
}

internal fn Submissions.has_any(self, numbers: [Int]) -> Bool {
  numbers.any(number => @authors.has(number))
}

// Keeps the author's checks waiting while `save` dates and saves a submission.
pub fn track<R, E>(author: Domain, save: fn() -> R fails E) -> R fails E {
  _ticket = InFlight.begin(author)
  save()
}

// Waits for the submissions that these domains have begun. Any that they begin later are dated no
// earlier than this call, and aren't waited for, so that a stream of them can't starve a check.
// The wait needs no limit of its own, since the server ends it at `request_time_limit` in
// main.stet.
pub fn wait_for(authors: [Domain]) {
  begun = InFlight.numbers_by(authors)
  if not ended.wait_until(forever, () => not InFlight.has_any(begun)) {
    fail error.new(504, "a submission is still being saved")
  }
}
