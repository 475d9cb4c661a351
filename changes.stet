// The calls that change a hierarchy. Each checks its whole period before it writes anything.
// In their claims, `forced` is the chart that the change would leave if it weren't checked.

part of hierarchy

// Brings a node to life for a period, under a parent or, if that's none, as a root. While the
// parent is merged, the node is under its successor. A node may be added again for any period when
// it isn't alive, and that replaces any merge of it in the period.
pub fn Hierarchy.add(edit self, node: Id, parent: Id?, period: Period<Time>)
    fails Refusal<Id, Time> {
  claim if succeeds {
    (old self).puts_under(@chart, node, parent, period)
      and @merged.is_edit_of(old @merged, node, period, :absent)
  }

  claim if fails { identical(self, old self) }
  claim succeeds == (old self).can_add(node, parent, period)
  claim every forced: Chart<Id, Time> {
    if (old self).puts_under(forced, node, parent, period) {
      succeeds == (forced.is_forest() and (old self).is_absent_throughout(node, period))
    }
  }

  claim if (old self).is_living_parent(parent, period) {
    succeeds == (old self).is_absent_throughout(node, period)
      and if succeeds {
        @chart.is_edit_of(old @chart, node, period, place_under(parent))
      }
  }

  claim if fails refused { @is_true_refusal(refused, node, period, place_under(parent)) }
  claim if fails refused {
    match refused.reason {
      :already_alive(_) => true
      :orphan(_, _) => @is_absent_throughout(node, period)
      :not_alive(_) | :cycle(_, _) | :already_merged(_) | :merge_cycle(_, _) => false
    }
  }

  proof @can_put_under_is_exact(node, parent, period)
  if parent is some(above) {
    proof @stands_for_itself(above)
  }

  @refuse_if(:alive(node), period, :already_alive(node))
  if parent is some(above) {
    @refuse_if(:no_successor(above), period, :orphan(node, above))

    // A node that isn't alive has nothing below it, so adding it can't form a loop.
    prove every date: Time {
      if period.has(date) {
        not @chart.is_below(@merged.trail_end(above, date), node, date)
      }
    } by {
      @chart.ancestor_is_parent(@merged.trail_end(above, date), node, date)
    }
  }

  @write_under(node, parent, period)
}

// Gives a node a new parent, or none, from a date until its next change, other than one that only
// passes it from its parent to that parent's successor. So a backdated move outlasts the old
// parent's merge, and leaves other moves in force unless they no longer change the parent. The
// node's descendants go with it. While the new parent is merged, the node is under its successor.
pub fn Hierarchy.move(edit self, node: Id, parent: Id?, date: Time) fails Refusal<Id, Time> {
  claim if succeeds {
    every later: Time {
      @place(node, later)
        == if date <= later and (old self).only_follows_merges(node, date, later) {
          (old self).place_under_end(parent, later)
        } else {
          (old self).place(node, later)
        }
    }
  }

  spec period = (old self).move_period(node, date)
  claim if succeeds { @is_move_of(old self, node, parent, period) }
  claim if fails refused { @is_refused_move(old self, refused, node, parent, period) }

  @move_during(node, parent, @move_period(node, date))
}

// The period of a move on this date.
fn Hierarchy.move_period(self, node: Id, date: Time) -> Period<Time> {
  claim every later: Time {
    result.has(later) == (date <= later and @only_follows_merges(node, date, later))
  }

  var reached = date
  while @next_change(node, reached) is some(next) {
    invariant date <= reached and @only_follows_merges(node, date, reached)

    is_passed_on = @place(node, reached) is :under(parent)
      and @successor(parent, next) is some(successor)
      and @is_child(node, successor, next)
    if not is_passed_on { return Period { start: date, end: next } }
    reached = next
  }

  Period.since(date)
}

// Gives a node a new parent, or none, for exactly this period, in place of any that it had then.
// The node has to be alive throughout. While the parent is merged, the node is under its successor.
pub fn Hierarchy.move_during(edit self, node: Id, parent: Id?, period: Period<Time>)
    fails Refusal<Id, Time> {
  claim if succeeds { @is_move_of(old self, node, parent, period) }
  claim if fails refused { @is_refused_move(old self, refused, node, parent, period) }

  proof @can_put_under_is_exact(node, parent, period)
  if parent is some(above) {
    proof @stands_for_itself(above)
  }

  @refuse_if(:absent(node), period, :not_alive(node))
  if parent is some(above) {
    if above == node { fail Refusal { reason: :cycle(node, above), period } }
    @refuse_if(:no_successor(above), period, :orphan(node, above))
    @refuse_if(:ends_within(above, node), period, :cycle(node, above))
  }

  @write_under(node, parent, period)
}

// Takes a node out for a period, along with any moves or merges of it in that period. To close a
// node for good, pass a period with no end. Its children have to be moved or removed first.
pub fn Hierarchy.remove(edit self, node: Id, period: Period<Time>) fails Refusal<Id, Time> {
  claim if succeeds {
    @chart.is_edit_of(old @chart, node, period, :absent)
      and @merged.is_edit_of(old @merged, node, period, :absent)
  }

  claim if fails { identical(self, old self) }
  claim succeeds == (old self).can_remove(node, period)
  claim every forced: Chart<Id, Time> {
    if forced.is_edit_of(old @chart, node, period, :absent) {
      succeeds == (forced.is_forest() and not (old self).is_absent_throughout(node, period))
    }
  }

  claim if fails refused { @is_true_refusal(refused, node, period, :absent) }
  claim if fails refused {
    match refused.reason {
      :not_alive(_) => refused.period == period
      :orphan(_, _) => @strands_none_until(refused.period.start, node, none, period)
      :already_alive(_) | :cycle(_, _) | :already_merged(_) | :merge_cycle(_, _) => false
    }
  }

  proof @chart.can_put_is_exact(node, period, :absent)

  // A misspelled name would otherwise seem to work, and leave the real node alive.
  if @first_period_when(:alive(node), period) is none {
    fail Refusal { reason: :not_alive(node), period }
  }

  if @first_orphan(node, none, period) is some(orphaned) { fail orphaned }

  @write(node, period, :absent)
}
