// Whom each publisher has authorized, and what each advertising system has declared, at every time
// up to now.
import error
import server/store
import ./books { Book }
import ./names { Domain, Seller }
import ./terms { Declaration, Grant, Holder, Terms }

pub type Register {
  pub readonly authorizations: Book<Terms> = Book(),
  pub readonly declarations: Book<Holder> = Book(),

  // Nothing at or before this time can change any more.
  pub readonly settled: Moment = Moment.epoch(),

  // The date of the last list or declarations. Nothing before it can change either.
  pub readonly revised: Moment = Moment.epoch(),
}

pub Register is store.Tables

pub fn Register.new() -> Register { Register {} }

pub fn Register.latest(self) -> Moment { max(@settled, @revised) }

// Nothing is dated after `latest`. `State.rules` proves that every change keeps this true.
pub spec fn Register.is_valid(self) -> Bool {
  @authorizations.is_dated_by(@latest()) and @declarations.is_dated_by(@latest())
}

pub spec fn Register.lists(self, publisher: Domain, grant: Grant) -> Bool {
  @authorizations.since(publisher, grant.seller, grant.terms) is not none
}

// The publisher's list as it stands.
pub fn Register.grants(self, publisher: Domain) -> Set<Grant> {
  claim every grant: Grant { result.has(grant) == @lists(publisher, grant) }

  Set.of(@authorizations.standing(publisher).map(((seller, terms)) => Grant { seller, terms }))
}

// The present, which doesn't go back when the machine's clock does.
pub fn Register.present(self, clock: Moment) -> Moment { max(clock, @latest()) }

// Keeps later revisions from being dated at or before this time.
pub fn Register.settle(edit self, through: Moment) { @settled = max(@settled, through) }

// The date that a revision would get, which is after everything that's settled. Revisions may share
// a date, since giving each its own would let a burst of them run ahead of the clock.
pub fn Register.next_date(self, clock: Moment) -> Moment { max(@present(clock), @settled + 1ms) }

// Whatever arrives from this time on gets the date that it would have got in the earlier register.
spec fn Register.delays_nobody(self, earlier: Register, clock: Moment) -> Bool {
  every later: Moment {
    if later >= clock { @next_date(later) == earlier.next_date(later) }
  }
}

fn Register.begin_revision(edit self, clock: Moment) -> Moment {
  next = @next_date(clock)

  // Dating it far ahead would leave a withdrawn seller authorized until then, without a word.
  if next > clock + 1m {
    fail error.unavailable("the clock is behind the data", code: "clock_behind")
  }

  if next == @settled { panic("the clock is at the end of time") }
  @revised = next
  next
}

pub fn Register.publish_list(edit self, publisher: Domain, grants: Set<Grant>, clock: Moment) {
  claim if succeeds {
    every grant: Grant {
      @authorizations.since(publisher, grant.seller, grant.terms)
        == if grants.has(grant) {
          some((old @authorizations).since(publisher, grant.seller, grant.terms) else @revised)
        } else {
          none
        }
    }
  }

  // From the list's date on, what holds is exactly what it grants.
  claim if succeeds and (old self).is_valid() {
    every seller: Seller, terms: Terms, at: Moment {
      if at >= @revised {
        @authorizations.held(publisher, seller, terms, at) == grants.has(Grant { seller, terms })
      }
    }
  }

  // A list takes effect as it arrives, and changes nothing that's settled or is another
  // publisher's.
  claim succeeds == ((old self).next_date(clock) <= clock + 1m)
  claim if succeeds {
    @revised == max(max(clock, old @revised), @settled + 1ms) and @revised > @settled
  }

  claim @delays_nobody(old self, clock)
  claim every domain: Domain, seller: Seller, terms: Terms, at: Moment {
    if at < (old self).present(clock) or at <= old @settled or domain != publisher {
      @authorizations.held(domain, seller, terms, at)
        == (old @authorizations).held(domain, seller, terms, at)
    }
  }

  claim identical(@declarations, old @declarations) and @settled == old @settled
  claim if (old self).is_valid() { @is_valid() }

  now = @begin_revision(clock)
  var listed = Set<(Seller, Terms)>()
  for grant in grants {
    invariant every seller: Seller, terms: Terms {
      listed.has((seller, terms))
        == (grants.has(Grant { seller, terms }) and not _rest.has(Grant { seller, terms }))
    }

    listed.add((grant.seller, grant.terms))
  }

  @authorizations.republish(publisher, listed, now)
}

// A system speaks only for its own accounts.
spec fn declares(
  system: Domain,
  declared: Set<Declaration>,
  seller: Seller,
  holder: Holder,
) -> Bool {
  seller.system == system and declared.has(Declaration { account: seller.account, holder })
}

pub fn Register.publish_declarations(
  edit self,
  system: Domain,
  declared: Set<Declaration>,
  clock: Moment,
) {
  claim if succeeds {
    every seller: Seller, holder: Holder {
      @declarations.since(system, seller, holder)
        == if declares(system, declared, seller, holder) {
          some((old @declarations).since(system, seller, holder) else @revised)
        } else {
          none
        }
    }
  }

  // From their date on, what holds is exactly what they declare.
  claim if succeeds and (old self).is_valid() {
    every seller: Seller, holder: Holder, at: Moment {
      if at >= @revised {
        @declarations.held(system, seller, holder, at) == declares(system, declared, seller, holder)
      }
    }
  }

  claim succeeds == ((old self).next_date(clock) <= clock + 1m)
  claim if succeeds {
    @revised == max(max(clock, old @revised), @settled + 1ms) and @revised > @settled
  }

  claim @delays_nobody(old self, clock)
  claim every domain: Domain, seller: Seller, holder: Holder, at: Moment {
    if at < (old self).present(clock) or at <= old @settled or domain != system {
      @declarations.held(domain, seller, holder, at)
        == (old @declarations).held(domain, seller, holder, at)
    }
  }

  claim identical(@authorizations, old @authorizations) and @settled == old @settled
  claim if (old self).is_valid() { @is_valid() }

  now = @begin_revision(clock)
  listed = Set.of(declared.map(it => (Seller { system, account: it.account }, it.holder)))
  @declarations.republish(system, listed, now)
}
