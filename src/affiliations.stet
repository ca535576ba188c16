// Each publisher's owners and sales houses over time. A publisher has few enough for one history.
import server/store
import ./history { History, is_revision, Span }
import ./names { Domain }
import ./terms { Affiliation }

pub type Affiliations {
  pub readonly rows: store.Table<Domain, History<Affiliation>> = store.Table(),  // by publisher
}

pub Affiliations is store.Tables

pub fn Affiliations.new() -> Affiliations { Affiliations {} }

// The start date of an affiliation that still stands.
pub spec fn Affiliations.since(self, publisher: Domain, affiliation: Affiliation) -> Moment? {
  (try @rows.row(publisher)).standing.get(affiliation)
}

pub spec fn Affiliations.held(
  self,
  publisher: Domain,
  affiliation: Affiliation,
  at: Moment,
) -> Bool {
  @rows.row(publisher) is some(history) and history.held(affiliation, at)
}

pub spec fn Affiliations.is_dated_by(self, publisher: Domain, time: Moment) -> Bool {
  if @rows.row(publisher) is some(history) { history.is_dated_by(time) }
}

pub fn Affiliations.standing(self, publisher: Domain) -> Set<Affiliation> {
  claim every affiliation: Affiliation {
    result.has(affiliation) == (@since(publisher, affiliation) is not none)
  }

  @rows.read(publisher, history => Set.of(history.standing.keys())) else Set()
}

pub fn Affiliations.any_held(
  self,
  publisher: Domain,
  at: Moment,
  passes: pure fn(Affiliation) -> Bool,
) -> Bool {
  claim result
    == any affiliation: Affiliation { @held(publisher, affiliation, at) and passes(affiliation) }

  @rows.read(publisher, history => history.any_held(at, passes)) else false
}

pub fn Affiliations.held_where(
  self,
  publisher: Domain,
  at: Moment,
  passes: pure fn(Affiliation) -> Bool,
) -> Set<Affiliation> {
  claim every affiliation: Affiliation {
    result.has(affiliation) == (@held(publisher, affiliation, at) and passes(affiliation))
  }

  @rows.read(publisher, history => history.held_where(at, passes)) else Set()
}

pub fn Affiliations.history_size(self, publisher: Domain) -> Int {
  @rows.read(publisher, history => history.size()) else 0
}

// Returns those that held at that time, or with no time all that ever did.
pub fn Affiliations.spans(self, publisher: Domain, at: Moment?) -> List<Span<Affiliation>> {
  spans = @rows.read(publisher, history => history.spans(at)) else []
  spans.sorted_by(span => (span.item.sort_key(), span.since))
}

// Makes `listed` all of the publisher's affiliations from `now` on.
pub fn Affiliations.republish(edit self, publisher: Domain, listed: Set<Affiliation>, now: Moment) {
  claim @rows.differs_only_at(old @rows, publisher)
  claim every affiliation: Affiliation {
    @since(publisher, affiliation)
      == if listed.has(affiliation) {
        some((old self).since(publisher, affiliation) else now)
      } else {
        none
      }
  }

  claim every affiliation: Affiliation, at: Moment {
    if at < now {
      @held(publisher, affiliation, at) == (old self).held(publisher, affiliation, at)
    }
  }

  claim if (old self).is_dated_by(publisher, now) {
    @is_dated_by(publisher, now) and every affiliation: Affiliation, at: Moment {
      if at >= now { @held(publisher, affiliation, at) == listed.has(affiliation) }
    }
  }

  var history = @rows.get(publisher) else History<Affiliation>()
  if history.lists_just(listed) { return }
  history.revise(listed, now)
  @rows.put(publisher, history)
}

// Returns whether each row that differs from the earlier one was revised at its publisher's date.
pub fn Affiliations.follows(
  self,
  earlier: Affiliations,
  date_of: pure fn(Domain) -> Moment?,
) -> Bool {
  @rows.all_changes(earlier.rows, (publisher, before, after) => {
    date_of(publisher) is some(now) and is_revision(before, after, now)
  })
}
