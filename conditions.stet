// Finds the periods during which something is true of a hierarchy. It steps from one change to the
// next, and not from date to date, so a time only has to have an order.

part of hierarchy

type Condition<Id: Key + Copy + Owned> =
  | alive(node: Id)
  | absent(node: Id)
  | merged(node: Id)
  | no_successor(node: Id)
  // The child is directly under the parent, and there's no target with a successor to take it.
  | stranded(child: Id, parent: Id, target: Id?)
  | below(node: Id, ancestor: Id)
  // The end of the node's merges is the ancestor, or is below it.
  | ends_within(node: Id, ancestor: Id)

// Whether a condition holds on some date, and when that may next change.
type Reading<Time: Ordered + Copy + Owned> { holds: Bool, until: Time? }

// The periods during which a condition holds, in order, with none that touches the next.
fn Hierarchy.periods_when(
  self,
  condition: Condition<Id>,
  within: Period<Time>,
) -> List<Period<Time>> {
  claim every date: Time {
    covers(result, date) == (within.has(date) and @holds(condition, date))
  }

  claim are_apart(result)

  var found = List<Period<Time>>(), date = within.start, hops = List<Hop<Id, Time>>()
  loop {
    invariant within.has(date) and are_apart(found)
    invariant @has_hops_for(condition, hops, date)
    invariant every past: Time {
      covers(found, past) == (within.start <= past < date and @holds(condition, past))
    }

    reading = @read(condition, date, edit hops)
    if reading.holds {
      add_period(edit found, Period { start: date, end: earlier_end(reading.until, within.end) })
    }

    next = reading.until else return found
    if not within.has(next) { return found }
    date = next
  }
}

fn Hierarchy.first_period_when(
  self,
  condition: Condition<Id>,
  within: Period<Time>,
) -> Period<Time>? {
  claim (result is none) == every date: Time { not (within.has(date) and @holds(condition, date)) }
  claim if result is some(first) { @is_first_period(first, condition, within) }

  @periods_when(condition, within).first()
}

fn Hierarchy.read(
  self,
  condition: Condition<Id>,
  date: Time,
  edit hops: List<Hop<Id, Time>>,
) -> Reading<Time> {
  proved require @has_hops_for(condition, hops, date)
  claim @has_hops_for(condition, hops, date)
  claim is_before_end(date, result.until)
  claim every later: Time {
    if date <= later and is_before_end(later, result.until) {
      @holds(condition, later) == result.holds
    }
  }

  match condition {
    :alive(node) => Reading { holds: @is_alive(node, date), until: @next_change(node, date) }
    :absent(node) => Reading { holds: not @is_alive(node, date), until: @next_change(node, date) }
    :merged(node) => Reading {
      holds: @merged.place(node, date) != :absent,
      until: @merged.next_change(node, date),
    }
    :no_successor(node) => @read_no_successor(node, date, edit hops)
    :stranded(child, parent, target) => @read_stranded(child, parent, target, date, edit hops)
    :below(node, ancestor) => @read_below(node, ancestor, date)
    :ends_within(node, ancestor) => @read_ends_within(node, ancestor, date, edit hops)
  }
}

fn Hierarchy.read_no_successor(
  self,
  node: Id,
  date: Time,
  edit hops: List<Hop<Id, Time>>,
) -> Reading<Time> {
  proved require @leads_through(node, hops, date)
  claim @leads_through(node, hops, date)
  claim is_before_end(date, result.until)
  claim every later: Time {
    if date <= later and is_before_end(later, result.until) {
      @holds(:no_successor(node), later) == result.holds
    }
  }

  (last, until) = @follow_merges(node, date, edit hops)
  Reading { holds: not @is_alive(last, date), until: earlier_end(until, @next_change(last, date)) }
}

fn Hierarchy.read_stranded(
  self,
  child: Id,
  parent: Id,
  target: Id?,
  date: Time,
  edit hops: List<Hop<Id, Time>>,
) -> Reading<Time> {
  proved require if target is some(first) { @leads_through(first, hops, date) }
  claim if target is some(first) { @leads_through(first, hops, date) }
  claim is_before_end(date, result.until)
  claim every later: Time {
    if date <= later and is_before_end(later, result.until) {
      @holds(:stranded(child, parent, target), later) == result.holds
    }
  }

  until = @next_change(child, date)
  if not @is_child(child, parent, date) { return Reading { holds: false, until } }
  some(first) = target else return Reading { holds: true, until }
  lacking = @read_no_successor(first, date, edit hops)
  Reading { holds: lacking.holds, until: earlier_end(until, lacking.until) }
}

fn Hierarchy.read_ends_within(
  self,
  node: Id,
  ancestor: Id,
  date: Time,
  edit hops: List<Hop<Id, Time>>,
) -> Reading<Time> {
  proved require @leads_through(node, hops, date)
  claim @leads_through(node, hops, date)
  claim is_before_end(date, result.until)
  claim every later: Time {
    if date <= later and is_before_end(later, result.until) {
      @holds(:ends_within(node, ancestor), later) == result.holds
    }
  }

  // With this, a long series of merges that's entered from its far end isn't followed for each.
  if not @merged.index.may_have_children(ancestor, date)
      and not @chart.index.may_have_children(ancestor, date)
      and node != ancestor {
    prove every later: Time {
      if date <= later { not @holds(:ends_within(node, ancestor), later) }
    } by {
      @merged.trail_end_is_parent(node, later)
      @chart.ancestor_is_parent(@merged.trail_end(node, later), ancestor, later)
    }

    return Reading { holds: false, until: none }
  }

  (last, until) = @follow_merges(node, date, edit hops)
  if last == ancestor { return Reading { holds: true, until } }
  below = @read_below(last, ancestor, date)
  Reading { holds: below.holds, until: earlier_end(until, below.until) }
}

// Climbs from a node until it meets the ancestor or runs out of parents. The answer stands until
// one of the nodes that it climbed from changes.
fn Hierarchy.read_below(self, node: Id, ancestor: Id, date: Time) -> Reading<Time> {
  claim is_before_end(date, result.until)
  claim every later: Time {
    if date <= later and is_before_end(later, result.until) {
      @chart.is_below(node, ancestor, later) == result.holds
    }
  }

  claim terminates

  // With this, loading a deep tree from the top down doesn't climb it again for each link.
  if not @chart.index.may_have_children(ancestor, date) {
    prove every later: Time {
      if date <= later { not @chart.is_below(node, ancestor, later) }
    } by {
      @chart.ancestor_is_parent(node, ancestor, later)
    }

    return Reading { holds: false, until: none }
  }

  var current = copy node, until: Time? = none
  loop {
    decreases @chart.chain(current, date).size
    invariant every later: Time {
      if date <= later and is_before_end(later, until) {
        @chart.is_below(node, ancestor, later) == @chart.is_below(current, ancestor, later)
      }
    }

    prove every later: Time {
      @chart.is_below(current, ancestor, later)
        == (@place(current, later) is :under(above)
          and (above == ancestor or @chart.is_below(above, ancestor, later)))
    } by {
      @chart.below_step(current, ancestor, later)
    }

    until = earlier_end(until, @next_change(current, date))
    :under(parent) = @place(current, date) else return Reading { holds: false, until }
    if parent == ancestor { return Reading { holds: true, until } }
    proof @chart.chain_step(current, date)
    current = parent
  }
}

// Adds a period that's later than the others, and joins it to the last if they touch.
fn add_period<Time: Ordered + Copy + Owned>(edit found: List<Period<Time>>, period: Period<Time>) {
  proved require are_apart(found)
  proved require every earlier in found { earlier.end is some(end) and end <= period.start }
  claim are_apart(found)
  claim every date: Time {
    covers(found, date) == (covers(old found, date) or period.has(date))
  }

  claim if period.end is some(limit) {
    every each_period in found { each_period.end is some(end) and end <= limit }
  }

  if found.last() is some(last) and last.end == period.start {
    found[found.size - 1] = Period { start: last.start, end: period.end }
  } else {
    found.push(period)
  }
}

spec fn Hierarchy.holds(self, condition: Condition<Id>, date: Time) -> Bool {
  match condition {
    :alive(node) => @place(node, date) != :absent
    :absent(node) => @place(node, date) == :absent
    :merged(node) => @merged.place(node, date) != :absent
    :no_successor(node) => @spec_successor(node, date) is none
    :stranded(child, parent, target) =>
      @place(child, date) == :under(parent) and not @has_successor(target, date)
    :below(node, ancestor) => @chart.is_below(node, ancestor, date)
    :ends_within(node, ancestor) => {
      last = @merged.trail_end(node, date)
      last == ancestor or @chart.is_below(last, ancestor, date)
    }
  }
}

// If the condition follows a node's merges, these hops are along them.
spec fn Hierarchy.has_hops_for(
  self,
  condition: Condition<Id>,
  hops: [Hop<Id, Time>],
  date: Time,
) -> Bool {
  match condition {
    :no_successor(node) | :stranded(_, _, some(node)) | :ends_within(node, _) =>
      @leads_through(node, hops, date)
    :alive(_) | :absent(_) | :merged(_) | :stranded(_, _, none) | :below(_, _) => true
  }
}

// The condition holds throughout `first`, and neither before it nor at its end.
spec fn Hierarchy.is_first_period(
  self,
  first: Period<Time>,
  condition: Condition<Id>,
  within: Period<Time>,
) -> Bool {
  every date: Time {
    if not is_past_end(date, first.end) {
      first.has(date) == (within.has(date) and @holds(condition, date))
    }
  }
}
