// A book holds what each domain has published over time, with a history for each seller that it has
// named. Authorizations and declarations each have one, so they're dated by the same code.
part proofs/books

import server/store
import ./history { History, is_revision }
import ./names { Domain, Seller }

// A book's user may index its rows.
pub trait RowIndexes<T: Key + Copy + Owned> = store.Indexes<(Domain, Seller), History<T>>

pub type Book<T: Key + Copy + Owned, By: RowIndexes<T> = store.NoIndexes> {
  // By author.
  pub readonly rows: store.Table<(Domain, Seller), History<T>, store.InMemory, By> = store.Table(),
}

pub Book<T: store.Row, By> is store.Tables

pub fn Book.new() -> Book<T, By> { Book {} }

// The start date of an item that still stands.
pub spec fn Book.since(self, author: Domain, seller: Seller, item: T) -> Moment? {
  (try @rows.row((author, seller))).standing.get(item)
}

pub spec fn Book.held(self, author: Domain, seller: Seller, item: T, at: Moment) -> Bool {
  @rows.row((author, seller)) is some(history) and history.held(item, at)
}

// The author said something of the seller at or before this time.
pub spec fn Book.has_named(self, author: Domain, seller: Seller, at: Moment) -> Bool {
  @rows.row((author, seller)) is some(history) and history.has_begun(at)
}

pub spec fn Book.has_begun(self, author: Domain, at: Moment) -> Bool {
  any seller: Seller { @has_named(author, seller, at) }
}

pub spec fn Book.is_dated_by(self, author: Domain, time: Moment) -> Bool {
  every seller: Seller {
    if @rows.row((author, seller)) is some(history) { history.is_dated_by(time) }
  }
}

// Returns whether the author said something of the seller that held at that time, and passes the
// test.
pub fn Book.any_held(
  self,
  author: Domain,
  seller: Seller,
  at: Moment,
  passes: pure fn(T) -> Bool,
) -> Bool {
  claim result == any item: T { @held(author, seller, item, at) and passes(item) }

  @rows.read((author, seller), history => history.any_held(at, passes)) else false
}

pub fn Book.held_where(
  self,
  author: Domain,
  seller: Seller,
  at: Moment,
  passes: pure fn(T) -> Bool,
) -> Set<T> {
  claim every item: T {
    result.has(item) == (@held(author, seller, item, at) and passes(item))
  }

  @rows.read((author, seller), history => history.held_where(at, passes)) else Set()
}

pub fn Book.items_at(self, author: Domain, seller: Seller, at: Moment) -> List<T> {
  claim every item: T { result.has(item) == @held(author, seller, item, at) }
  claim if @is_dated_by(author, at) { result.all_distinct(item => item) }

  @rows.read((author, seller), history => history.spans(at).map(span => span.item)) else []
}

// Makes `listed` all that the author says from `now` on.
pub fn Book.republish(edit self, author: Domain, listed: Set<(Seller, T)>, now: Moment) {
  claim every seller: Seller, item: T {
    @since(author, seller, item)
      == if listed.has((seller, item)) {
        some((old self).since(author, seller, item) else now)
      } else {
        none
      }
  }

  claim every domain: Domain, seller: Seller, item: T, at: Moment {
    if at < now or domain != author {
      @held(domain, seller, item, at) == (old self).held(domain, seller, item, at)
    }
  }

  claim every domain: Domain, time: Moment {
    if domain != author and (old self).is_dated_by(domain, time) { @is_dated_by(domain, time) }
  }

  // A seller's history begins when it's first listed, and is never dropped.
  claim every domain: Domain, seller: Seller, at: Moment {
    if at < now or domain != author or (old self).is_dated_by(author, now) {
      @has_named(domain, seller, at)
        == ((old self).has_named(domain, seller, at)
          or (domain == author and at >= now and any item: T { listed.has((seller, item)) }))
    }
  }

  claim if (old self).is_dated_by(author, now) { @is_dated_by(author, now) }
  claim if (old self).is_dated_by(author, now) {
    every seller: Seller, item: T, at: Moment {
      if at >= now {
        @held(author, seller, item, at) == listed.has((seller, item))
      }
    }
  } by {
    standing_holds(self, author, now)
  }

  var wanted = by_seller(listed)
  for (_, seller) in @rows.all().under(author).keys() {
    invariant every other: Seller, item: T {
      is_listed(wanted, other, item) == listed.has((other, item))
    }

    if not wanted.has(seller) { wanted[seller] = Set() }
  }

  prove every seller: Seller {
    if @rows.row((author, seller)) is not none { wanted.has(seller) }
  }

  for seller, items in wanted {
    invariant every other: Seller, item: T {
      @since(author, other, item)
        == if _rest.has(other) or not wanted.has(other) {
          (old self).since(author, other, item)
        } else if is_listed(wanted, other, item) {
          some((old self).since(author, other, item) else now)
        } else {
          none
        }
    }

    invariant every domain: Domain, other: Seller, at: Moment {
      if at < now or domain != author or (old self).is_dated_by(author, now) {
        @has_named(domain, other, at)
          == ((old self).has_named(domain, other, at)
            or (domain == author
              and at >= now
              and not _rest.has(other)
              and any item: T { listed.has((other, item)) }))
      }
    }

    invariant if (old self).is_dated_by(author, now) { @is_dated_by(author, now) }

    @revise(author, seller, items, now)
  }
}

spec fn is_listed<T: Key + Copy + Owned>(
  groups: Map<Seller, Set<T>>,
  seller: Seller,
  item: T,
) -> Bool {
  groups.get(seller) is some(items) and items.has(item)
}

fn by_seller<T: Key + Copy + Owned>(listed: Set<(Seller, T)>) -> Map<Seller, Set<T>> {
  claim every seller: Seller, item: T {
    is_listed(result, seller, item) == listed.has((seller, item))
  }

  var groups = Map<Seller, Set<T>>()
  for (seller, item) in listed {
    invariant every other: Seller, said: T {
      is_listed(groups, other, said) == (listed.has((other, said)) and not _rest.has((other, said)))
    }

    groups.get_or_insert(seller, Set()).add(item)
  }

  groups
}

// A row that wouldn't change isn't saved again.
fn Book.revise(edit self, author: Domain, seller: Seller, items: Set<T>, now: Moment) {
  claim @rows.differs_only_at(old @rows, (author, seller))
  claim every at: Moment {
    if at < now or (old self).is_dated_by(author, now) {
      @has_named(author, seller, at)
        == ((old self).has_named(author, seller, at)
          or (at >= now and any item: T { items.has(item) }))
    }
  }

  claim every item: T {
    @since(author, seller, item)
      == if items.has(item) { some((old self).since(author, seller, item) else now) } else { none }
  }

  claim every item: T, at: Moment {
    if at < now {
      @held(author, seller, item, at) == (old self).held(author, seller, item, at)
    }
  }

  claim if (old self).is_dated_by(author, now) { @is_dated_by(author, now) }

  var history = @rows.get((author, seller)) else History<T>()
  if history.lists_just(items) { return }
  history.revise(items, now)
  @rows.put((author, seller), history)
}

// What the author says now.
pub fn Book.standing(self, author: Domain) -> Set<(Seller, T)> {
  claim every seller: Seller, item: T {
    result.has((seller, item)) == (@since(author, seller, item) is not none)
  }

  var entries = Set<(Seller, T)>()
  for row in @rows.all().under(author) {
    invariant every seller: Seller, item: T {
      entries.has((seller, item))
        == (@since(author, seller, item) is not none
          and not _rest.rows_left().has((author, seller)))
    }

    spec earlier = entries
    history = row.value()
    for item, _ in history.standing {
      invariant every seller: Seller, other: T {
        entries.has((seller, other))
          == (earlier.has((seller, other))
            or (seller == row.key().1 and history.standing.has(other) and not _rest.has(other)))
      }

      entries.add((row.key().1, item))
    }
  }

  entries
}

// Returns whether each row that differs from the earlier book's was revised at its author's date.
// An author who has none may revise nothing.
pub fn Book.follows(self, earlier: Book<T, By>, date_of: pure fn(Domain) -> Moment?) -> Bool {
  @rows.all_changes(earlier.rows, ((author, _), before, after) => {
    date_of(author) is some(now) and is_revision(before, after, now)
  })
}
