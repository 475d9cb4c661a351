// Parent links that apply over periods of time, and form a forest on every date.

pub module

part change_terms
part changes
part checks
part conditions
part link_terms
part load_terms
part loading
part merge_terms
part merging
part proofs/changes
part proofs/loading
part proofs/merging
part proofs/outlines
part refusal
part saving
part successors
part totals
part tree
part writing

import ./chart { Chart }
import ./history { History, place_under }
import ./period as periods { are_apart, covers, earlier_end, is_before_end, is_past_end }

pub type Period<Time> = periods.Period<Time>
pub type EmptyPeriod = periods.EmptyPeriod
pub type Place<Id> = history.Place<Id>

// The caller names each node with an Id, and dates each change with a Time.
pub type Hierarchy<Id: Key + Copy + Owned, Time: Ordered + Copy + Owned> {
  chart: Chart<Id, Time>,
  // In this chart, a node is under its target while it's merged, and is otherwise absent.
  merged: Chart<Id, Time>,
}
  claim @chart.is_forest()
  claim @merged.is_loop_free()
  claim every node: Id {
    every date: Time {
      @merged.place(node, date) == :absent
        or (@merged.place(node, date) != :root and @chart.place(node, date) == :absent)
    }
  }

pub fn Hierarchy.new() -> Hierarchy<Id, Time> {
  claim every node: Id {
    every date: Time {
      result.place(node, date) == :absent and result.merged.place(node, date) == :absent
    }
  }

  Hierarchy { chart: Chart.new(), merged: Chart.new() }
}

// Where a node is on a date. One that was never added is absent on every date, and one that's
// merged is absent while it is.
pub fn Hierarchy.place(self, node: Id, date: Time) -> Place<Id> { @chart.place(node, date) }

pub fn Hierarchy.is_alive(self, node: Id, date: Time) -> Bool { @place(node, date) != :absent }

// The first time after `date` when a node is added, moved or stops being alive, if there is one.
pub fn Hierarchy.next_change(self, node: Id, date: Time) -> Time? {
  claim is_before_end(date, result)
  claim if result is some(next) { @place(node, next) != @place(node, date) }
  claim every later: Time {
    if date <= later and is_before_end(later, result) { @place(node, later) == @place(node, date) }
  }

  @chart.next_change(node, date)
}

// A node and then its ancestors on a date, ending with a root. It's empty if the node isn't alive.
pub fn Hierarchy.chain(self, node: Id, date: Time) -> List<Id> {
  claim result == @chart.chain(node, date)
  claim result.is_empty() == not @is_alive(node, date)
  claim if not result.is_empty() {
    result[0] == node
      and @chart.is_path(result, date)
      and @place(result[result.size - 1], date) == :root
  }

  claim result.all_distinct(above => above)
  claim terminates

  if not @is_alive(node, date) { return [] }

  proof @chart.chain_is_path(node, date)
  var nodes: List<Id> = [node]
  while @place(nodes[nodes.size - 1], date) is :under(parent) {
    decreases @chart.chain(node, date).size - nodes.size
    invariant nodes.is_prefix_of(@chart.chain(node, date))

    nodes.push(parent)
  }

  nodes
}

// The periods during which a node is alive, in order, with a gap between each and the next.
pub fn Hierarchy.lifetime(self, node: Id) -> List<Period<Time>> {
  claim every date: Time { covers(result, date) == @is_alive(node, date) }
  claim are_apart(result)

  start = @chart.start(node) else return []
  @periods_when(:alive(node), Period.since(start))
}

// The periods during which a node is somewhere under another, in order, with a gap between each and
// the next. No node is under itself.
pub fn Hierarchy.periods_under(self, node: Id, ancestor: Id) -> List<Period<Time>> {
  claim every date: Time {
    covers(result, date) == @chart.is_below(node, ancestor, date)
  }

  claim are_apart(result)

  start = @chart.start(node) else return []
  @periods_when(:below(node, ancestor), Period.since(start))
}

fn Hierarchy.is_child(self, node: Id, parent: Id, date: Time) -> Bool {
  @place(node, date) is :under(above) and above == parent
}
