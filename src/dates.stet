// How a domain's own dates and the machine's clock decide what time it is for that domain.
import error

// The machine's clock, in whole milliseconds. A change reads this and not `tx.now`, which stands
// still when the clock is set back a little, and so carries one domain's date over to the next.
pub fn read_clock() -> Moment { Clock.now().round_down(1ms) }

pub data Dates {
  // The time of the latest recorded sale that names the domain. Nothing that the domain said at or
  // before it can change any more.
  settled: Moment,

  // The date of its last list or declarations. Nothing before that can change either.
  revised: Moment,
}

pub fn Dates.latest(self) -> Moment { max(@settled, @revised) }

// The present, which doesn't go back when the machine's clock does.
pub fn Dates.present(self, clock: Moment) -> Moment { max(clock, @latest()) }

// The date that a revision would get, which is after everything that's settled. Revisions may share
// a date, since giving each its own would let a burst of them run ahead of the clock.
pub fn Dates.next_date(self, clock: Moment) -> Moment {
  claim result == max(max(clock, @revised), @settled + 1ms)

  max(@present(clock), @settled + 1ms)
}

// How far ahead of the clock a revision may be dated. Dating one far ahead would leave a withdrawn
// seller authorized until then, without a word.
const max_lead = 1m

pub fn Dates.check_clock(self, clock: Moment) {
  next = @next_date(clock)
  if next > clock + max_lead {
    fail error.with_public_reason(
      error.unavailable(
        "the clock is behind this domain's dates; try again at {next - max_lead}",
        code: "clock_behind",
      )
    )
  }
}

pub fn Dates.follows(self, earlier: Dates) -> Bool {
  @settled >= earlier.settled and @revised >= earlier.revised
}
