// Every node's history, with no rule about how they fit together. A Hierarchy adds the rules.

part forest, proofs/chains, proofs/merges

import ./history { History, Place }
import ./period { Period, earlier_end, is_before_end, is_past_end, later_end }
import ./roster { Roster, Stay }

// So few children are quicker to look through than a roster is to keep up to date.
const max_first_children = 128

internal type Chart<Id: Key + Copy + Owned, Time: Ordered + Copy + Owned> {
  internal readonly histories: Map<Id, History<Id, Time>>,
  families: Map<Id, Family<Id, Time>>,
  // The links of the children that their parents' families had no room for.
  rosters: Map<Id, Roster<Id, Time>>,
  // A new node takes this as its rank, so that it comes after all the others.
  write_count: Int = 0,
}
  claim every node, known in @histories {
    every date: Time {
      if known.place(date) is :under(parent) {
        @families.get(parent) is some(family)
          and is_before_end(date, family.until)
          and (family.first_children.has(node) or is_rostered(@rosters, node, parent, date))
      }
    }
  }

// The first nodes that were ever put under a parent, so that finding its children needs no search
// of the whole chart, and when the last of all its links ends. Here a link still counts once it's
// overwritten.
type Family<Id: Key + Copy + Owned, Time: Ordered + Copy + Owned> {
  first_children: Set<Id>,
  until: Time?,
}

internal fn Chart.new() -> Chart<Id, Time> {
  Chart { histories: Map(), families: Map(), rosters: Map() }
}

internal fn Chart.place(self, node: Id, date: Time) -> Place<Id> {
  if @histories.get(node) is some(known) { known.place(date) } else { :absent }
}

internal fn Chart.start(self, node: Id) -> Time? { (try @histories.get(node)).start() }

internal fn Chart.next_change(self, node: Id, date: Time) -> Time? {
  claim is_before_end(date, result)
  claim if result is some(next) { @place(node, next) != @place(node, date) }
  claim every later: Time {
    if date <= later and is_before_end(later, result) { @place(node, later) == @place(node, date) }
  }

  (try @histories.get(node)).next_change(date)
}

// If this is false, nothing is under the node on this date or any later one.
internal fn Chart.may_have_children(self, node: Id, date: Time) -> Bool {
  @families.get(node) is some(family) and is_before_end(date, family.until)
}

// The part of a period in which anything may be under the node.
internal fn Chart.time_as_parent(self, node: Id, within: Period<Time>) -> Period<Time>? {
  claim every date: Time {
    (result is some(part) and part.has(date))
      == (within.has(date) and @may_have_children(node, date))
  }

  if not @may_have_children(node, within.start) { return none }
  Period { start: within.start, end: earlier_end(within.end, @families[node].until) }
}

// Whatever is under the node on any date from `first` up to and including `last`, and a few others.
internal fn Chart.possible_children(self, node: Id, first: Time, last: Time?) -> Set<Id> {
  claim every child: Id {
    every date: Time {
      if first <= date and not is_past_end(date, last) and @place(child, date) == :under(node) {
        result.has(child)
      }
    }
  }

  var found = copy (@families.get(node) else return Set()).first_children
  others = (@rosters.get(node) else return found).children(first, last)
  found.reserve(others.size)
  spec first_children = found
  spec all = others
  for at, child in take others {
    invariant found.has_all(first_children) and every done in all[..at] { found.has(done) }

    found.put(child)
  }

  found
}

// The nodes in the order in which they were added, which the Map loses when one is removed.
internal fn Chart.nodes(self) -> List<Id> {
  claim every node: Id { result.count_of(node) == Int(@histories.has(node)) }

  var nodes = @histories.keys()
  nodes.sort_by_int(node => @histories[node].rank)
  nodes
}

// Gives a node its rank ahead of its first write, unless it has one.
internal fn Chart.enroll(edit self, node: Id) {
  claim every other: Id {
    every date: Time { @place(other, date) == (old self).place(other, date) }
  }

  @write_count += 1
  if not @histories.has(node) { @histories[node] = History.new(rank: @write_count) }
}

internal fn Chart.write(edit self, node: Id, period: Period<Time>, place: Place<Id>) {
  claim @is_edit_of(old self, node, period, place)

  @write_count += 1
  edit known = @histories.get_or_insert(node, History.new(rank: @write_count))
  rank = known.rank

  // A roster has each link whole, so any that this one joins are replaced along with the rest.
  whole = known.joined(period, place)
  if not @rosters.is_empty() { cut_stays(edit @rosters, node, known, whole) }
  known.set(period, place)

  // A node that's never alive has no link to save, so a load would forget its rank. Forgetting it
  // here too makes the order the same with or without one.
  if known.start() is none { @histories.swap_remove(node) }
  if place is :under(parent) {
    edit family =
      @families.get_or_insert(parent, Family { first_children: Set(), until: whole.end })
    family.until = later_end(family.until, whole.end)
    if family.first_children.size < max_first_children {
      family.first_children.add(node)
    } else if not family.first_children.has(node) {
      @rosters.get_or_insert(parent, Roster.new()).add(Stay { child: node, rank, period: whole })
    }
  }
}

// Takes a node off its parents' rosters for a period.
fn cut_stays<Id: Key + Copy + Owned, Time: Ordered + Copy + Owned>(
  edit rosters: Map<Id, Roster<Id, Time>>,
  node: Id,
  known: History<Id, Time>,
  gap: Period<Time>,
) {
  claim every child: Id {
    every parent: Id {
      every date: Time {
        if is_rostered(old rosters, child, parent, date) and not (child == node and gap.has(date)) {
          is_rostered(rosters, child, parent, date)
        }
      }
    }
  }

  var reached = gap.start
  loop {
    if known.step_on(reached) is some(step)
        and step.place is :under(parent)
        and edit rosters.get(parent) is some(roster) {
      roster.cut(node, known.rank, step.start, gap)
    }

    next = known.next_change(reached) else return
    if not gap.has(next) { return }
    reached = next
  }
}

spec fn is_rostered<Id: Key + Copy + Owned, Time: Ordered + Copy + Owned>(
  rosters: Map<Id, Roster<Id, Time>>,
  child: Id,
  parent: Id,
  date: Time,
) -> Bool {
  rosters.get(parent) is some(roster) and roster.lists(child, date)
}

// The node is in this place throughout the period, and all else is as it was before.
internal spec fn Chart.is_edit_of(
  self,
  before: Chart<Id, Time>,
  node: Id,
  period: Period<Time>,
  place: Place<Id>,
) -> Bool {
  every other: Id {
    every date: Time {
      @place(other, date)
        == if other == node and period.has(date) { place } else { before.place(other, date) }
    }
  }
}
