// Every node's history, with no rule about how they fit together. A Hierarchy adds the rules.

part forest, proofs/chains, proofs/trails

import ./child_index { ChildIndex }
import ./history { History, Place }
import ./period { Period, is_before_end }

internal type Chart<Id: Key + Copy + Owned, Time: Ordered + Copy + Owned> {
  internal readonly histories: Map<Id, History<Id, Time>>,
  internal readonly index: ChildIndex<Id, Time>,
  last_rank: Int = 0,
}
  claim every node, known in @histories {
    every date: Time {
      if known.place(date) is :under(parent) { @index.lists(node, parent, date) }
    }
  }

internal fn Chart.new() -> Chart<Id, Time> { Chart { histories: Map(), index: ChildIndex.new() } }

internal fn Chart.place(self, node: Id, date: Time) -> Place<Id> {
  if @histories.get(node) is some(known) { known.place(date) } else { :absent }
}

internal fn Chart.start(self, node: Id) -> Time? { (try @histories.get(node)).start() }

internal fn Chart.next_change(self, node: Id, date: Time) -> Time? {
  claim is_before_end(date, result)
  claim if result is some(next) { @place(node, next) != @place(node, date) }
  claim every later: Time {
    if date <= later and is_before_end(later, result) { @place(node, later) == @place(node, date) }
  }

  (try @histories.get(node)).next_change(date)
}

// The nodes in the order in which they were added, which the Map loses when one is removed.
internal fn Chart.nodes(self) -> List<Id> {
  claim every node: Id { result.count_of(node) == Int(@histories.has(node)) }

  var nodes = @histories.keys()
  nodes.sort_by_int(node => @histories[node].rank)
  nodes
}

// Gives a node its rank ahead of its first write, unless it has one.
internal fn Chart.enroll(edit self, node: Id) {
  claim every other: Id {
    every date: Time { @place(other, date) == (old self).place(other, date) }
  }

  if not @histories.has(node) { @histories[node] = History.new(@next_rank()) }
}

internal fn Chart.write(edit self, node: Id, period: Period<Time>, place: Place<Id>) {
  claim @is_edit_of(old self, node, period, place)

  rank = @next_rank()
  edit known = @histories.get_or_insert_by(node, () => History.new(rank))
  @index.record(node, known, period, place)
  known.set(period, place)

  // A node that's never alive has no link to save, so a load would forget its rank. Forgetting it
  // here too makes the order the same with or without one.
  if known.start() is none { @histories.swap_remove(node) }
}

// A rank that comes after all the others. Only their order matters, so one may go unused.
fn Chart.next_rank(edit self) -> Int {
  @last_rank += 1
  @last_rank
}

// The node is in this place throughout the period, and all else is as it was before.
internal spec fn Chart.is_edit_of(
  self,
  before: Chart<Id, Time>,
  node: Id,
  period: Period<Time>,
  place: Place<Id>,
) -> Bool {
  every other: Id {
    every date: Time {
      @place(other, date)
        == if other == node and period.has(date) { place } else { before.place(other, date) }
    }
  }
}
