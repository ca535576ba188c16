// What claims say of time, from "Dates" in README.md. They hold the code in dates.stet to this, so
// it mustn't call `present` or `check_clock`, or use `max_lead`.
import ./names { Domain }
import ./register { Register }

// "Now" is the later of the clock and the domain's own latest date.
pub spec fn now_for(register: Register, domain: Domain, clock: Moment) -> Moment {
  max(clock, register.dates(domain).latest())
}

// The domain has to wait while its submission would be dated over a minute ahead.
pub spec fn is_clock_behind(register: Register, domain: Domain, clock: Moment) -> Bool {
  register.dates(domain).next_date(clock) > clock + 1m
}
