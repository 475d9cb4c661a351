// The links to one parent, kept so that those of any time can be found without visiting the others.

import ./period { Period, is_before_end, is_past_end, later_end }

// A full shelf is split in two.
const full_size = 64

// One link, as its parent sees it.
internal data Stay<Id: Key + Copy + Owned, Time: Ordered + Copy + Owned> {
  child: Id,
  // The child's rank tells apart the stays that start together.
  rank: Int,
  period: Period<Time>,
}

// A search skips the whole shelf if its span is of another time.
type Shelf<Id: Key + Copy + Owned, Time: Ordered + Copy + Owned> {
  stays: List<Stay<Id, Time>>,
  span: Period<Time>,
}
  claim every stay in @stays { is_within(stay.period, @span) }

// The stays run from shelf to shelf in the order of their starts, and then of their ranks.
internal type Roster<Id: Key + Copy + Owned, Time: Ordered + Copy + Owned> {
  shelves: List<Shelf<Id, Time>>,
}

internal fn Roster.new() -> Roster<Id, Time> { Roster { shelves: [] } }

// The children of any date from `first` up to and including `last`, once for each of their stays.
internal fn Roster.children(self, first: Time, last: Time?) -> List<Id> {
  claim every child: Id {
    every date: Time {
      if first <= date and not is_past_end(date, last) and @lists(child, date) { result.has(child) }
    }
  }

  var found = List<Id>()
  for at, shelf in @shelves {
    // Nothing is missed on the shelves so far, whether they were searched or skipped.
    invariant every done in @shelves[..at] { has_found(found, done.stays, first, last) }

    if not reaches(shelf.span, first, last) { continue }
    for position, stay in shelf.stays {
      invariant every done in @shelves[..at] { has_found(found, done.stays, first, last) }

      // Nor on this shelf, up to here.
      invariant has_found(found, shelf.stays[..position], first, last)

      if reaches(stay.period, first, last) { found.push(stay.child) }
    }
  }

  found
}

internal fn Roster.add(edit self, take stay: Stay<Id, Time>) {
  claim every child: Id {
    every date: Time {
      if (old self).lists(child, date) or (old stay).is_about(child, date) { @lists(child, date) }
    }
  }

  if @shelves.is_empty() { return @shelves.push(Shelf.of([stay])) }

  at = @shelf_for(stay.period.start, stay.rank)
  edit shelf = @shelves[at]
  shelf.span = span_of_both(shelf.span, stay.period)
  before = shelf.stays.find_last_where(other => other.is_up_to(stay.period.start, stay.rank))
  shelf.stays.insert((before else -1) + 1, stay)
  if shelf.stays.size == full_size {
    later = Shelf.of(shelf.stays.split_off(full_size / 2))
    shelf.stays.shrink_to_fit()
    shelf.span = span_of(shelf.stays)
    @shelves.insert(at + 1, later)
  }
}

// Takes a gap out of the child's stay that has this start, if there is one.
internal fn Roster.cut(edit self, child: Id, rank: Int, start: Time, gap: Period<Time>) {
  claim every other: Id {
    every date: Time {
      if (old self).lists(other, date) and not (other == child and gap.has(date)) {
        @lists(other, date)
      }
    }
  }

  if @shelves.is_empty() { return }
  at = @shelf_for(start, rank)
  edit shelf = @shelves[at]
  position = shelf.stays.find_where(stay => {
    stay.rank == rank and stay.period.start == start and stay.child == child
  }) else return

  period = copy shelf.stays[position].period
  lost = period.overlap(gap) else return
  if period.start < lost.start {
    shelf.stays[position].period = Period { start: period.start, end: lost.start }
  } else {
    remove_and_shrink(edit shelf.stays, position)
  }

  if shelf.stays.is_empty() {
    remove_and_shrink(edit @shelves, at)
  } else if not shelf.stays.any(other => other.period.end == shelf.span.end) {
    shelf.span = span_of(shelf.stays)
  }

  if lost.end is some(end) and is_before_end(end, period.end) {
    @add(Stay { child, rank, period: Period { start: end, end: period.end } })
  }
}

internal spec fn Roster.lists(self, child: Id, date: Time) -> Bool {
  any shelf in @shelves { shelf.lists(child, date) }
}

spec fn Shelf.lists(self, child: Id, date: Time) -> Bool {
  any stay in @stays { stay.is_about(child, date) }
}

spec fn Stay.is_about(self, child: Id, date: Time) -> Bool { @child == child and @period.has(date) }

spec fn has_found<Id: Key + Copy + Owned, Time: Ordered + Copy + Owned>(
  found: [Id],
  stays: [Stay<Id, Time>],
  first: Time,
  last: Time?,
) -> Bool {
  every stay in stays {
    if reaches(stay.period, first, last) { found.has(stay.child) }
  }
}

spec fn is_within<Time: Ordered + Copy + Owned>(period: Period<Time>, span: Period<Time>) -> Bool {
  span.start <= period.start and later_end(span.end, period.end) == span.end
}

// The position of the shelf that has this stay, or would be given it.
fn Roster.shelf_for(self, start: Time, rank: Int) -> Size {
  // Links mostly come in the order of their starts.
  last = @shelves.size - 1
  if last == 0 or @shelves[last].stays[0].is_up_to(start, rank) { return last }
  @shelves[1..].partition_point(shelf => shelf.stays[0].is_up_to(start, rank))
}

fn Shelf.of(take stays: List<Stay<Id, Time>>) -> Shelf<Id, Time> {
  Shelf { span: span_of(stays), stays }
}

fn Stay.is_up_to(self, start: Time, rank: Int) -> Bool {
  @period.start < start or (@period.start == start and @rank <= rank)
}

fn span_of<Id: Key + Copy + Owned, Time: Ordered + Copy + Owned>(
  stays: [Stay<Id, Time>],
) -> Period<Time> {
  claim every stay in stays { is_within(stay.period, result) }

  var span = stays[0].period
  for stay in stays { span = span_of_both(span, stay.period) }
  span
}

fn span_of_both<Time: Ordered + Copy + Owned>(a: Period<Time>, b: Period<Time>) -> Period<Time> {
  Period { start: if a.start < b.start { a.start } else { b.start }, end: later_end(a.end, b.end) }
}

// The period has a date from `first` up to and including `last`.
fn reaches<Time: Ordered + Copy + Owned>(period: Period<Time>, first: Time, last: Time?) -> Bool {
  is_before_end(first, period.end) and not (last is some(limit) and limit < period.start)
}

// Each time that the list halves, it gives back its spare memory.
fn remove_and_shrink<T: Owned>(edit items: List<T>, at: Int) {
  _ = items.remove(at)
  if items.size.is_power_of_two() { items.shrink_to_fit() }
}
