// Whom each publisher has authorized or named as an affiliate, and what each advertising system has
// declared, at every time up to now.
import server/store
import ./affiliations { Affiliations }
import ./books { Book }
import ./chains
import ./dates { Dates }
import ./names { Domain, Seller }
import ./sites { WwwIndexes }
import ./terms { Affiliation, Declaration, Grant, Holder, Listing, Terms }
import ./time_rules { is_clock_behind }

pub type Register {
  pub readonly authorizations: Book<Terms, WwwIndexes> = Book(),
  pub readonly affiliations: Affiliations = Affiliations(),
  pub readonly declarations: Book<Holder> = Book(),
  pub readonly own_dates: store.Table<Domain, Dates> = store.Table(),

  // Earlier releases kept one pair of dates for all domains. It's where each domain's own start
  // from.
  legacy_settled: Moment = Moment.epoch(),
  legacy_revised: Moment = Moment.epoch(),
}

pub Register is store.Tables {
  legacy_settled as "settled"
  legacy_revised as "revised"
}

pub fn Register.new() -> Register { Register {} }

fn Register.legacy_dates(self) -> Dates {
  Dates { settled: @legacy_settled, revised: @legacy_revised }
}

pub fn Register.dates(self, domain: Domain) -> Dates { @own_dates.get(domain) else @legacy_dates() }

// Nothing that a domain has said is dated after its own latest date. `State.rules` proves that
// every change keeps this true.
pub spec fn Register.is_valid(self) -> Bool {
  every domain: Domain {
    @authorizations.is_dated_by(domain, @dates(domain).latest())
      and @affiliations.is_dated_by(domain, @dates(domain).latest())
      and @declarations.is_dated_by(domain, @dates(domain).latest())
  }
}

// Returns whether no date has gone back since the earlier register, and each history has only grown
// at its end.
pub fn Register.follows(self, earlier: Register) -> Bool {
  @legacy_dates() == earlier.legacy_dates()
    and @own_dates.all_changes(earlier.own_dates, (domain, _, _) => {
      @dates(domain).follows(earlier.dates(domain))
    })
    and @authorizations.follows(earlier.authorizations, domain => @revision_since(earlier, domain))
    and @affiliations.follows(earlier.affiliations, domain => @revision_since(earlier, domain))
    and @declarations.follows(earlier.declarations, domain => @revision_since(earlier, domain))
}

// The date of the domain's last revision, unless that time was settled in the earlier register.
fn Register.revision_since(self, earlier: Register, domain: Domain) -> Moment? {
  date = @dates(domain).revised
  if date > earlier.dates(domain).settled { date } else { none }
}

pub spec fn Register.lists(self, publisher: Domain, grant: Grant) -> Bool {
  @authorizations.since(publisher, grant.seller, grant.terms) is not none
}

pub spec fn Register.is_affiliated(self, publisher: Domain, affiliation: Affiliation) -> Bool {
  @affiliations.since(publisher, affiliation) is not none
}

// The publisher's list as it stands.
pub fn Register.listing(self, publisher: Domain) -> Listing {
  claim every grant: Grant { result.grants.has(grant) == @lists(publisher, grant) }
  claim every affiliation: Affiliation {
    result.affiliations.has(affiliation) == @is_affiliated(publisher, affiliation)
  }

  grants = @authorizations.standing(publisher).map(((seller, terms)) => Grant { seller, terms })
  Listing { grants: Set.of(grants), affiliations: @affiliations.standing(publisher) }
}

// Every list has a grant, which stays in the history for good.
pub spec fn Register.has_had_list(self, publisher: Domain, at: Moment) -> Bool {
  @authorizations.has_begun(publisher, at)
}

// Keeps the domain's later revisions from being dated at or before this time.
pub fn Register.settle(edit self, domain: Domain, through: Moment) {
  dates = @dates(domain)
  if through > dates.settled { @own_dates.put(domain, Dates { ..dates, settled: through }) }
}

// Other domains' dates are as they were. And whatever the author submits from this time on gets the
// date that it would have got in the earlier register.
spec fn Register.delays_nobody(self, earlier: Register, author: Domain, clock: Moment) -> Bool {
  (every other: Domain { other == author or @dates(other) == earlier.dates(other) })
    and @dates(author).settled == earlier.dates(author).settled
    and every later: Moment {
      if later >= clock {
        @dates(author).next_date(later) == earlier.dates(author).next_date(later)
      }
    }
}

fn Register.begin_revision(edit self, author: Domain, clock: Moment) -> Moment {
  dates = @dates(author)
  dates.check_clock(clock)
  next = dates.next_date(clock)
  if next == dates.settled { panic("the clock is at the end of time") }
  @own_dates.put(author, Dates { ..dates, revised: next })
  next
}

pub fn Register.publish_list(edit self, publisher: Domain, listing: Listing, clock: Moment) {
  spec date = (old self).dates(publisher).next_date(clock)

  claim if succeeds {
    every grant: Grant {
      @authorizations.since(publisher, grant.seller, grant.terms)
        == if listing.grants.has(grant) {
          some((old @authorizations).since(publisher, grant.seller, grant.terms) else date)
        } else {
          none
        }
    }
  }

  claim if succeeds {
    every affiliation: Affiliation {
      @affiliations.since(publisher, affiliation)
        == if listing.affiliations.has(affiliation) {
          some((old @affiliations).since(publisher, affiliation) else date)
        } else {
          none
        }
    }
  }

  // From the list's date on, what holds is exactly what it says.
  claim if succeeds and (old self).is_valid() {
    every affiliation: Affiliation, at: Moment {
      if at >= date {
        @affiliations.held(publisher, affiliation, at) == listing.affiliations.has(affiliation)
      }
    }
  }

  claim if succeeds and (old self).is_valid() {
    every seller: Seller, terms: Terms, at: Moment {
      if at >= date {
        @authorizations.held(publisher, seller, terms, at)
          == listing.grants.has(Grant { seller, terms })
      }
    }
  }

  // A list takes effect as it arrives, and changes nothing that's settled or is another
  // publisher's.
  claim fails == is_clock_behind(old self, publisher, clock)
  claim if succeeds {
    @dates(publisher).revised == date and date > @dates(publisher).settled
  }

  claim @delays_nobody(old self, publisher, clock)
  claim every domain: Domain, seller: Seller, terms: Terms, at: Moment {
    if fails or at < date or domain != publisher {
      @authorizations.held(domain, seller, terms, at)
        == (old @authorizations).held(domain, seller, terms, at)
    }
  }

  claim every domain: Domain, affiliation: Affiliation, at: Moment {
    if fails or at < date or domain != publisher {
      @affiliations.held(domain, affiliation, at)
        == (old @affiliations).held(domain, affiliation, at)
    }
  }

  // A name has had a list from the date of its first. A DELETE neither counts as one, nor undoes
  // one.
  claim every domain: Domain, at: Moment {
    if at < date or (old self).is_valid() {
      @has_had_list(domain, at)
        == ((old self).has_had_list(domain, at)
          or (succeeds
            and domain == publisher
            and at >= date
            and any grant: Grant { listing.grants.has(grant) }))
    }
  }

  claim chains.settled_verdicts_stand(old self, self)
  claim identical(@declarations, old @declarations)
  claim if (old self).is_valid() { @is_valid() }

  now = @begin_revision(publisher, clock)
  @authorizations.republish(publisher, entries_of(listing.grants), now)
  @affiliations.republish(publisher, listing.affiliations, now)
}

// A copy in which the publisher's list is `listing` at that time, even if it's settled. It's for
// previews, and is never saved.
pub fn Register.supposing(self, publisher: Domain, listing: Listing, at: Moment) -> Register {
  claim identical(result.declarations, @declarations)
  claim if @authorizations.is_dated_by(publisher, at) {
    every domain: Domain, seller: Seller, terms: Terms {
      result.authorizations.held(domain, seller, terms, at)
        == if domain == publisher {
          listing.grants.has(Grant { seller, terms })
        } else {
          @authorizations.held(domain, seller, terms, at)
        }
    }
  }

  claim if @affiliations.is_dated_by(publisher, at) {
    every domain: Domain, affiliation: Affiliation {
      result.affiliations.held(domain, affiliation, at)
        == if domain == publisher {
          listing.affiliations.has(affiliation)
        } else {
          @affiliations.held(domain, affiliation, at)
        }
    }
  }

  var supposed = copy self
  supposed.authorizations.republish(publisher, entries_of(listing.grants), at)
  supposed.affiliations.republish(publisher, listing.affiliations, at)
  supposed
}

fn entries_of(grants: Set<Grant>) -> Set<(Seller, Terms)> {
  claim every seller: Seller, terms: Terms {
    result.has((seller, terms)) == grants.has(Grant { seller, terms })
  }

  var listed = Set<(Seller, Terms)>()
  for grant in grants {
    invariant every seller: Seller, terms: Terms {
      listed.has((seller, terms))
        == (grants.has(Grant { seller, terms }) and not _rest.has(Grant { seller, terms }))
    }

    listed.add((grant.seller, grant.terms))
  }

  listed
}

// A system speaks only for its own accounts.
spec fn declares(
  system: Domain,
  declared: Set<Declaration>,
  seller: Seller,
  holder: Holder,
) -> Bool {
  seller.system == system and declared.has(Declaration { account: seller.account, holder })
}

pub fn Register.publish_declarations(
  edit self,
  system: Domain,
  declared: Set<Declaration>,
  clock: Moment,
) {
  spec date = (old self).dates(system).next_date(clock)

  claim if succeeds {
    every seller: Seller, holder: Holder {
      @declarations.since(system, seller, holder)
        == if declares(system, declared, seller, holder) {
          some((old @declarations).since(system, seller, holder) else date)
        } else {
          none
        }
    }
  }

  // From their date on, what holds is exactly what they declare.
  claim if succeeds and (old self).is_valid() {
    every seller: Seller, holder: Holder, at: Moment {
      if at >= date {
        @declarations.held(system, seller, holder, at) == declares(system, declared, seller, holder)
      }
    }
  }

  claim fails == is_clock_behind(old self, system, clock)
  claim if succeeds {
    @dates(system).revised == date and date > @dates(system).settled
  }

  claim @delays_nobody(old self, system, clock)
  claim every domain: Domain, seller: Seller, holder: Holder, at: Moment {
    if fails or at < date or domain != system {
      @declarations.held(domain, seller, holder, at)
        == (old @declarations).held(domain, seller, holder, at)
    }
  }

  claim chains.settled_verdicts_stand(old self, self)
  claim identical(@authorizations, old @authorizations)
  claim identical(@affiliations, old @affiliations)
  claim if (old self).is_valid() { @is_valid() }

  now = @begin_revision(system, clock)
  listed = Set.of(declared.map(it => (Seller { system, account: it.account }, it.holder)))
  @declarations.republish(system, listed, now)
}
