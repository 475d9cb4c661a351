// Finds a parent's children without a search of the whole chart.
//
// It promises never to miss a child. It may also name some nodes that aren't children at the time,
// but no more than `max_first_children`, so a caller checks each node against its history.
//
// It has two parts, as most parents are small and a few have high turnover. A parent's family is a
// plain set of the first nodes that were ever put under it, which costs little to keep since
// nothing is taken out. The links of any further children go on the parent's roster, which is
// searched by time and forgets a link once that's overwritten.

import ./history { History, Place }
import ./period { Period, earlier_end, is_before_end, is_past_end, later_end }
import ./roster { Roster, Stay }

// So few children are quicker to look through than a roster is to keep up to date.
const max_first_children = 128

internal type ChildIndex<Id: Key + Copy + Owned, Time: Ordered + Copy + Owned> {
  families: Map<Id, Family<Id, Time>>,
  // Only a parent whose family is full has one.
  rosters: Map<Id, Roster<Id, Time>>,
}

type Family<Id: Key + Copy + Owned, Time: Ordered + Copy + Owned> {
  first_children: Set<Id>,
  // When the last of all the parent's links ends, even if it's on the roster or was overwritten.
  until: Time?,
}

internal fn ChildIndex.new() -> ChildIndex<Id, Time> {
  ChildIndex { families: Map(), rosters: Map() }
}

// If this is false, nothing is under the node on this date or any later one.
internal fn ChildIndex.may_have_children(self, node: Id, date: Time) -> Bool {
  @families.get(node) is some(family) and is_before_end(date, family.until)
}

// The part of a period in which anything may be under the node.
internal fn ChildIndex.time_as_parent(self, node: Id, within: Period<Time>) -> Period<Time>? {
  claim every date: Time {
    (result is some(part) and part.has(date))
      == (within.has(date) and @may_have_children(node, date))
  }

  if not @may_have_children(node, within.start) { return none }
  Period { start: within.start, end: earlier_end(within.end, @families[node].until) }
}

// Whatever is under the node on any date from `first` up to and including `last`, and a few others.
internal fn ChildIndex.possible_children(self, node: Id, first: Time, last: Time?) -> Set<Id> {
  claim every child: Id {
    every date: Time {
      if first <= date and not is_past_end(date, last) and @lists(child, node, date) {
        result.has(child)
      }
    }
  }

  var found = copy (@families.get(node) else return Set()).first_children
  others = (@rosters.get(node) else return found).children(first, last)
  found.reserve(others.size)
  spec first_children = found
  spec all = others
  for at, child in take others {
    invariant found.has_all(first_children) and every done in all[..at] { found.has(done) }

    found.put(child)
  }

  found
}

// Takes note that a node is about to be put in a place for a period. `known` is its history so far.
internal inline fn ChildIndex.record(
  edit self,
  node: Id,
  known: History<Id, Time>,
  period: Period<Time>,
  place: Place<Id>,
) {
  claim every date: Time {
    if period.has(date) and place is :under(parent) { @lists(node, parent, date) }
  }

  claim every child: Id {
    every parent: Id {
      every date: Time {
        if (old self).lists(child, parent, date)
            and (child != node or (not period.has(date) and known.place(date) == :under(parent))) {
          @lists(child, parent, date)
        }
      }
    }
  }

  // A roster has each link whole, so any that this one joins are replaced along with the rest.
  whole = known.joined(period, place)
  if not @rosters.is_empty() { cut_stays(edit @rosters, node, known, whole) }

  :under(parent) = place else return
  edit family =
    @families.get_or_insert_by(parent, () => Family { first_children: Set(), until: whole.end })
  family.until = later_end(family.until, whole.end)
  if family.first_children.size < max_first_children {
    family.first_children.add(node)
  } else if not family.first_children.has(node) {
    stay = Stay { child: node, rank: known.rank, period: whole }
    @rosters.get_or_insert(parent, Roster.new()).add(stay)
  }
}

// Takes a node off its parents' rosters for a period.
fn cut_stays<Id: Key + Copy + Owned, Time: Ordered + Copy + Owned>(
  edit rosters: Map<Id, Roster<Id, Time>>,
  node: Id,
  known: History<Id, Time>,
  gap: Period<Time>,
) {
  claim every child: Id {
    every parent: Id {
      every date: Time {
        if is_rostered(old rosters, child, parent, date) and not (child == node and gap.has(date)) {
          is_rostered(rosters, child, parent, date)
        }
      }
    }
  }

  var reached = gap.start
  loop {
    if known.step_on(reached) is some(step)
        and step.place is :under(parent)
        and edit rosters.get(parent) is some(roster) {
      roster.cut(node, known.rank, step.start, gap)
    }

    next = known.next_change(reached) else return
    if not gap.has(next) { return }
    reached = next
  }
}

// A search for the parent's children of this date would find this one.
internal spec fn ChildIndex.lists(self, child: Id, parent: Id, date: Time) -> Bool {
  @families.get(parent) is some(family)
    and is_before_end(date, family.until)
    and (family.first_children.has(child) or is_rostered(@rosters, child, parent, date))
}

spec fn is_rostered<Id: Key + Copy + Owned, Time: Ordered + Copy + Owned>(
  rosters: Map<Id, Roster<Id, Time>>,
  child: Id,
  parent: Id,
  date: Time,
) -> Bool {
  rosters.get(parent) is some(roster) and roster.lists(child, date)
}
