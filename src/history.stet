// What someone has said, and when. It holds one seller's authorizations or declarations, or one
// publisher's affiliations.
import server/store

// An item held from `since` up to, but not at, `until`.
pub data Ended<T> { item: T, since: Moment, until: Moment }

// `standing` has the start date of each item that still holds.
pub type History<T: Key + Copy + Owned> {
  pub readonly standing: Map<T, Moment> = Map(),
  pub readonly ended: List<Ended<T>> = [],
}

pub History<T: store.Row> is store.Row

pub fn History.new() -> History<T> { History {} }

pub spec fn History.held(self, item: T, at: Moment) -> Bool {
  (@standing.get(item) is some(since) and since <= at)
    or any past in @ended { past.item == item and past.since <= at < past.until }
}

// No date in it is after this time, so from then on just the standing items hold.
pub spec fn History.is_dated_by(self, time: Moment) -> Bool {
  (every _, since in @standing { since <= time }) and every past in @ended { past.until <= time }
}

// Something was said at or before this time, even if it ended in the same instant.
pub spec fn History.has_begun(self, at: Moment) -> Bool {
  (any _, since in @standing { since <= at }) or any past in @ended { past.since <= at }
}

pub fn History.first_date(self) -> Moment? {
  claim every at: Moment { @has_begun(at) == (result is some(first) and first <= at) }

  (@standing.values() + @ended.map(past => past.since)).min()
}

// Returns whether some item that held at that time passes the test.
pub fn History.any_held(self, at: Moment, passes: fn(T) -> Bool) -> Bool {
  @standing.any((item, since) => since <= at and passes(item))
    or @ended.any(past => past.since <= at < past.until and passes(past.item))
}

// Returns the items that held at that time and pass the test, and copies no other.
pub fn History.held_where(self, at: Moment, passes: pure fn(T) -> Bool) -> Set<T> {
  claim every item: T { result.has(item) == (@held(item, at) and passes(item)) }

  var found = Set<T>()
  for item, since in @standing {
    if since <= at and passes(item) { found.add(item) }
  }

  for past in @ended {
    if past.since <= at < past.until and passes(past.item) { found.add(past.item) }
  }

  found
}

pub data Span<T> { item: T, since: Moment, until: Moment? }

// Returns the items that held at that time, or with no time all that ever did, oldest first.
pub fn History.spans(self, at: Moment?) -> List<Span<T>> {
  claim if at is some(time) {
    every item: T { result.any(span => span.item == item) == @held(item, time) }
  }

  claim if at is some(time) and @is_dated_by(time) { result.all_distinct(span => span.item) }

  // Reports call this for each link of each offer, so it mustn't copy all that has ended.
  var spans = List<Span<T>>()
  for done, past in @ended {
    invariant if at is some(time) {
      every item: T {
        spans.any(span => span.item == item) == any earlier in @ended[..done] {
          earlier.item == item and earlier.since <= time < earlier.until
        }
      }
    }

    if at is some(time) and not (past.since <= time < past.until) { continue }
    spans.push(Span { item: past.item, since: past.since, until: past.until })
  }

  spec earlier_spans = spans
  for item, since in @standing {
    invariant if at is some(time) {
      every other: T {
        spans.any(span => span.item == other)
          == (earlier_spans.any(span => span.item == other)
            or (not _rest.has(other) and @standing.get(other) is some(start) and start <= time))
      }
    }

    if at is some(time) and time < since { continue }
    spans.push(Span { item, since, until: none })
  }

  spans.sorted_by(span => span.since)
}

pub fn History.size(self) -> Int { @standing.size + @ended.size }

// Makes `listed` the items that hold from `now` on.
pub fn History.revise(edit self, listed: Set<T>, now: Moment) {
  // An item that's listed again keeps its start date, a new one starts now, and the rest end.
  claim every item: T {
    @standing.get(item)
      == if listed.has(item) { some((old @standing).get(item) else now) } else { none }
  }

  // The past stays as it was.
  claim every item: T, at: Moment {
    if at < now { @held(item, at) == (old self).held(item, at) }
  }

  // What's no longer listed holds no longer, unless an earlier revision was dated after this one.
  claim every item: T, at: Moment {
    if at >= now and not listed.has(item) and every past in old @ended { past.until <= now } {
      not @held(item, at)
    }
  }

  claim if (old self).is_dated_by(now) { @is_dated_by(now) }

  // A history begins with its first item, and nothing undoes that.
  claim every at: Moment {
    if at < now or (old self).is_dated_by(now) {
      @has_begun(at)
        == ((old self).has_begun(at) or (at >= now and any item: T { listed.has(item) }))
    }
  }

  var dropped = List<Ended<T>>(), standing = Map<T, Moment>()
  for item, since in @standing {
    invariant every past in dropped { @standing.get(past.item) == past.since and past.until == now }
    invariant every other, start in @standing {
      if not _rest.has(other) and not listed.has(other) {
        any past in dropped { past.item == other and past.since == start }
      }
    }

    if not listed.has(item) { dropped.push(Ended { item, since, until: now }) }
  }

  for item in listed { standing[item] = @standing.get(item) else now }
  @standing = standing
  @ended.append(dropped)
}

pub fn History.lists_just(self, items: Set<T>) -> Bool {
  @standing.all((item, _) => items.has(item)) and items.all(item => @standing.has(item))
}

// Returns whether one revision at `now` leads from the earlier history to the later one.
pub fn is_revision<T: Key + Copy + Owned>(
  earlier: History<T>?,
  later: History<T>?,
  now: Moment,
) -> Bool {
  found = later else return false
  var expected = copy earlier else History<T>()
  expected.revise(Set.of(found.standing.keys()), now)
  expected == found
}
