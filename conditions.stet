// Finds the periods during which something is true of a hierarchy. It steps from one change to the
// next, and not from date to date, so a time only has to have an order.

part of hierarchy

type Condition<Id: Key + Copy + Owned> =
  | alive(Id)
  | absent(Id)
  // The first node is directly under the second.
  | child_of(Id, Id)
  // The first node is somewhere under the second.
  | below(Id, Id)

// Whether a condition holds on some date, and when that may next change.
type Reading<Time: Ordered + Copy + Owned> { holds: Bool, until: Time? }

// The periods during which a condition holds, in order, with none that touches the next.
fn Hierarchy.periods_when(
  self,
  condition: Condition<Id>,
  within: Period<Time>,
) -> List<Period<Time>> {
  var found = List<Period<Time>>(), date = within.start
  loop {
    reading = @read(condition, date)
    if reading.holds {
      add_period(edit found, Period { start: date, end: earlier_end(reading.until, within.end) })
    }

    next = reading.until else return found
    if not within.has(next) { return found }
    date = next
  }
}

fn Hierarchy.read(self, condition: Condition<Id>, date: Time) -> Reading<Time> {
  match condition {
    :alive(node) => Reading { holds: @is_alive(node, date), until: @next_change(node, date) }
    :absent(node) => Reading { holds: not @is_alive(node, date), until: @next_change(node, date) }
    :child_of(node, parent) => Reading {
      holds: @is_child(node, parent, date),
      until: @next_change(node, date),
    }
    :below(node, ancestor) => @read_below(node, ancestor, date)
  }
}

// Climbs from a node until it meets the ancestor or runs out of parents. The answer stands until
// one of the nodes that it climbed from changes.
fn Hierarchy.read_below(self, node: Id, ancestor: Id, date: Time) -> Reading<Time> {
  // With this, loading a deep tree from the top down doesn't climb it again for each link.
  if not @chart.possible_children.has(ancestor) { return Reading { holds: false, until: none } }

  var current = copy node, until = @next_change(node, date)
  while @place(current, date) is :under(parent) {
    if parent == ancestor { return Reading { holds: true, until } }
    until = earlier_end(until, @next_change(parent, date))
    current = parent
  }

  Reading { holds: false, until }
}

// Adds a period that's later than the others, and joins it to the last if they touch.
fn add_period<Time: Ordered + Copy + Owned>(edit found: List<Period<Time>>, period: Period<Time>) {
  if found.last() is some(last) and last.end == period.start {
    found[found.size - 1] = Period { start: last.start, end: period.end }
  } else {
    found.push(period)
  }
}
