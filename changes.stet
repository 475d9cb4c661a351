// The calls that change a hierarchy. Each checks its whole period before it writes anything.

part of hierarchy

// Brings a node to life for a period, under a parent or, if that's none, as a root. A node may be
// added again for any period when it isn't alive.
pub fn Hierarchy.add(edit self, node: Id, parent: Id?, period: Period<Time>)
    fails Refusal<Id, Time> {
  claim if succeeds {
    @chart.is_edit_of(old @chart, node, period, place_under(parent))
  }

  claim if fails { identical(self, old self) }

  @refuse_if(:alive(node), period, :already_alive(node))
  if parent is some(above) {
    @refuse_if(:absent(above), period, :orphan(node, above))

    // A node that isn't alive has nothing below it, so adding it can't form a loop.
    prove every date: Time {
      if period.has(date) { not @chart.is_below(above, node, date) }
    } by {
      @chart.ancestor_is_parent(above, node, date)
    }
  }

  @write(node, period, place_under(parent))
}

// Gives a node a new parent, or none, from a date until its next recorded change. So a backdated
// move leaves later moves in force. The node's descendants go with it.
pub fn Hierarchy.move(edit self, node: Id, parent: Id?, date: Time) fails Refusal<Id, Time> {
  spec period = Period { start: date, end: (old self).next_change(node, date) }
  claim if succeeds {
    @chart.is_edit_of(old @chart, node, period, place_under(parent))
  }

  claim if fails { identical(self, old self) }

  @move_during(node, parent, Period { start: date, end: @next_change(node, date) })
}

// Gives a node a new parent, or none, for exactly this period, in place of any that it had then.
// The node has to be alive throughout.
pub fn Hierarchy.move_during(edit self, node: Id, parent: Id?, period: Period<Time>)
    fails Refusal<Id, Time> {
  claim if succeeds {
    @chart.is_edit_of(old @chart, node, period, place_under(parent))
  }

  claim if fails { identical(self, old self) }

  @refuse_if(:absent(node), period, :not_alive(node))
  if parent is some(above) {
    if above == node { fail Refusal { reason: :cycle(node, above), period } }
    @refuse_if(:absent(above), period, :orphan(node, above))
    @refuse_if(:below(above, node), period, :cycle(node, above))
  }

  @write(node, period, place_under(parent))
}

// Takes a node out for a period, along with any moves that were recorded in it. To close a node for
// good, pass a period with no end. Its children have to be moved or removed first.
pub fn Hierarchy.remove(edit self, node: Id, period: Period<Time>) fails Refusal<Id, Time> {
  claim if succeeds { @chart.is_edit_of(old @chart, node, period, :absent) }
  claim if fails { identical(self, old self) }

  // A misspelled name would otherwise seem to work, and leave the real node alive.
  if @periods_when(:alive(node), period).is_empty() {
    fail Refusal { reason: :not_alive(node), period }
  }

  if @first_orphan(node, period) is some(orphaned) { fail orphaned }

  @write(node, period, :absent)
}

// The earliest child that would be left without its parent if that were removed for a period.
fn Hierarchy.first_orphan(self, parent: Id, within: Period<Time>) -> Refusal<Id, Time>? {
  claim if result is none {
    every child: Id {
      every date: Time {
        not (within.has(date) and @place(child, date) == :under(parent))
      }
    }
  }

  var earliest: Refusal<Id, Time>? = none
  possible = try @chart.possible_children.get(parent)
  for child in possible {
    invariant if earliest is none {
      every done: Id {
        every date: Time {
          if possible.has(done) and not _rest.has(done) and within.has(date) {
            @place(done, date) != :under(parent)
          }
        }
      }
    }

    period = @periods_when(:child_of(child, parent), within).first() else continue
    if is_before_end(period.start, earliest?.period.start) {
      earliest = Refusal { reason: :orphan(child, parent), period }
    }
  }

  earliest
}

// Every change comes through here, and has to have shown that it leaves a forest.
fn Hierarchy.write(edit self, node: Id, period: Period<Time>, place: Place<Id>) {
  proved require every date: Time {
    if period.has(date) { @chart.can_put(node, place, date) }
  }

  claim @chart.is_edit_of(old @chart, node, period, place)

  spec before = @chart
  @chart.write(node, period, place)
  proof before.edit_keeps_forest(@chart, node, period, place)
}

fn Hierarchy.refuse_if(
  self,
  condition: Condition<Id>,
  within: Period<Time>,
  take reason: Reason<Id>,
) fails Refusal<Id, Time> {
  claim succeeds == every date: Time { not (within.has(date) and @holds(condition, date)) }

  if @periods_when(condition, within).first() is some(period) { fail Refusal { reason, period } }
}

fn place_under<Id: Key + Copy + Owned>(parent: Id?) -> Place<Id> {
  if parent is some(above) { :under(above) } else { :root }
}
