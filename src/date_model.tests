// A plain model of each domain's dates, written from README.md, which clock.tests compares with the
// server. It mustn't call the server's code.

pub type Party = news | blog | ssp | adx

pub data DateModel {
  submissions: List<(Moment, Party)> = [],
  sales: List<(Moment, List<Party>)> = [],  // with the publisher and the systems that each names
}

fn DateModel.submitted(self, party: Party) -> List<Moment> {
  @submissions.filter(entry => entry.1 == party).map(entry => entry.0)
}

fn DateModel.sold(self, party: Party) -> List<Moment> {
  @sales.filter(entry => entry.1.has(party)).map(entry => entry.0)
}

fn latest(clock: Moment, dates: [Moment]) -> Moment { max(clock, dates.max() else clock) }

pub fn DateModel.now(self, party: Party, clock: Moment) -> Moment {
  latest(clock, @submitted(party) + @sold(party))
}

// Returns none if the party has to wait.
pub fn DateModel.submission_date(self, party: Party, clock: Moment) -> Moment? {
  date = latest(clock, @submitted(party) + @sold(party).map(at => at + 1ms))
  if date - clock > 1m { none } else { date }
}
