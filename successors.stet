// Follows a node's merges, on one date or on one after another. There are two things to find:
//
// - The end of its merges is the last node that they lead to, or the node itself if it isn't
//   merged. Every node has one, which may be closed.
// - Its successor is that same node if it's alive, and otherwise it has none.
//
// Each has code that finds it, and a separate term that claims check the code against:
//
//                      Code                            Term
//   End of its merges  end_of_merges, follow_merges    merged.trail_end
//   Successor          successor                       spec_successor, has_successor

part of hierarchy

// A node's merges lead through this one, at least until this time.
type Hop<Id: Key + Copy + Owned, Time: Ordered + Copy + Owned> { node: Id, until: Time? }

// The living node that stands for this one on a date. That's the node itself if it's alive, and its
// target's successor if it's merged. Any other node has none.
pub fn Hierarchy.successor(self, node: Id, date: Time) -> Id? {
  claim result == @spec_successor(node, date)
  claim result
    == if @is_alive(node, date) {
      some(node)
    } else if @merged.place(node, date) is :under(target) {
      @spec_successor(target, date)
    } else {
      none
    }

  claim terminates

  proof @merged.trail_end_step(node, date)
  last = @end_of_merges(node, date)
  if @is_alive(last, date) { last } else { none }
}

// The node that this one's merges end at on a date, alive or not.
fn Hierarchy.end_of_merges(self, node: Id, date: Time) -> Id {
  claim result == @merged.trail_end(node, date)
  claim terminates

  var current = copy node
  loop {
    decreases @merged.trail(current, date).size
    invariant @merged.trail_end(node, date) == @merged.trail_end(current, date)

    proof @merged.trail_step(current, date)
    :under(target) = @merged.place(current, date) else return current
    current = target
  }
}

// The same, along with when that may next change. A caller that goes forward in time passes the
// same `hops` again, so that this carries on from the last that still stands, and not from the
// start of a long series.
fn Hierarchy.follow_merges(
  self,
  node: Id,
  date: Time,
  edit hops: List<Hop<Id, Time>>,
) -> (Id, Time?) {
  proved require @leads_through(node, hops, date)
  claim @leads_through(node, hops, date)
  claim is_before_end(date, result.1)
  claim every later: Time {
    if date <= later and is_before_end(later, result.1) {
      @merged.trail_end(node, later) == result.0
    }
  }

  claim terminates

  while hops.last() is some(hop) and not is_before_end(date, hop.until) {
    decreases hops.size
    invariant @leads_through(node, hops, date)

    hops.pop()
  }

  var reached = hops.last() else Hop<Id, Time> { node, until: none }
  loop {
    decreases @merged.trail(reached.node, date).size
    invariant is_before_end(date, reached.until)
    invariant @leads_through(node, hops, date) and @leads_by(node, reached, date)

    prove every later: Time {
      @merged.trail_end(reached.node, later)
        == if @merged.place(reached.node, later) is :under(next) {
          @merged.trail_end(next, later)
        } else {
          reached.node
        }
    } by {
      @merged.trail_end_step(reached.node, later)
    }

    proof @merged.trail_step(reached.node, date)
    known = @merged.histories.get(reached.node) else return (reached.node, reached.until)
    until = earlier_end(reached.until, known.next_change(date))
    :under(target) = known.place(date) else return (reached.node, until)
    reached = Hop { node: target, until }
    hops.push(reached)
  }
}

// A node's successor, as a term for claims.
internal spec fn Hierarchy.spec_successor(self, node: Id, date: Time) -> Id? {
  last = @merged.trail_end(node, date)
  if @is_alive(last, date) { last } else { none }
}

spec fn Hierarchy.has_successor(self, target: Id?, date: Time) -> Bool {
  target is some(node) and @spec_successor(node, date) is not none
}

// From this date until the hop's end, the node's merges end where the hop's do.
spec fn Hierarchy.leads_by(self, node: Id, hop: Hop<Id, Time>, date: Time) -> Bool {
  every later: Time {
    if date <= later and is_before_end(later, hop.until) {
      @merged.trail_end(node, later) == @merged.trail_end(hop.node, later)
    }
  }
}

spec fn Hierarchy.leads_through(self, node: Id, hops: [Hop<Id, Time>], date: Time) -> Bool {
  every hop in hops { @leads_by(node, hop, date) }
}
