// What an add, a move or a removal does, and what can be wrong with one. These are terms for
// claims, and none is compiled.

part of hierarchy

// Where an add or a move would put its node on a date: under the end of the parent's merges, even
// if that's closed.
spec fn Hierarchy.place_under_end(self, parent: Id?, date: Time) -> Place<Id> {
  if parent is some(above) { :under(@merged.trail_end(above, date)) } else { :root }
}

// Each change of the node's place after `start`, up to and including `last`, only passes it from
// its parent to that parent's successor.
spec fn Hierarchy.only_follows_merges(self, node: Id, start: Time, last: Time) -> Bool {
  every date: Time {
    if start <= date and @next_change(node, date) is some(next) and next <= last {
      @place(node, date) is :under(parent)
        and @spec_successor(parent, next) is some(successor)
        and @place(node, next) == :under(successor)
    }
  }
}

// This chart has the node under the end of the parent's merges throughout the period, and all else
// as it was.
spec fn Hierarchy.puts_under(
  self,
  chart: Chart<Id, Time>,
  node: Id,
  parent: Id?,
  period: Period<Time>,
) -> Bool {
  every other: Id {
    every date: Time {
      chart.place(other, date)
        == if other == node and period.has(date) {
          @place_under_end(parent, date)
        } else {
          @place(other, date)
        }
    }
  }
}

spec fn Hierarchy.can_add(self, node: Id, parent: Id?, period: Period<Time>) -> Bool {
  every date: Time {
    if period.has(date) {
      not @is_alive(node, date) and if parent is some(above) { @has_successor(above, date) }
    }
  }
}

// A move for this period was rightly accepted. Its node is under the end of the parent's merges,
// which is the parent itself if that's alive, and all else is as it was before.
spec fn Hierarchy.is_move_of(
  self,
  before: Hierarchy<Id, Time>,
  node: Id,
  parent: Id?,
  period: Period<Time>,
) -> Bool {
  before.is_verdict_on_move(true, node, parent, period)
    and before.puts_under(@chart, node, parent, period)
    and @merged.is_edit_of(before.merged, node, period, :absent)
    and if before.is_living_parent(parent, period) {
      @chart.is_edit_of(before.chart, node, period, place_under(parent))
    }
}

// A move for this period was rightly refused, for the first reason that holds, and changed nothing.
spec fn Hierarchy.is_refused_move(
  self,
  before: Hierarchy<Id, Time>,
  refused: Refusal<Id, Time>,
  node: Id,
  parent: Id?,
  period: Period<Time>,
) -> Bool {
  identical(self, before)
    and before.is_verdict_on_move(false, node, parent, period)
    and @is_true_refusal(refused, node, period, place_under(parent))
    and @is_reason_for_move(refused.reason, node, period)
}

// Three accounts of whether a move is accepted: by its rule, by the harm that it would otherwise
// do, and, if its parent is alive throughout, as though there were no merges.
spec fn Hierarchy.is_verdict_on_move(
  self,
  is_accepted: Bool,
  node: Id,
  parent: Id?,
  period: Period<Time>,
) -> Bool {
  is_accepted == @can_move(node, parent, period)
    and (every forced: Chart<Id, Time> {
      if @puts_under(forced, node, parent, period) {
        is_accepted == (forced.is_forest() and @is_alive_throughout(node, period))
      }
    })
    and if @is_living_parent(parent, period) {
      is_accepted == @can_move_directly(node, parent, period)
    }
}

spec fn Hierarchy.can_move(self, node: Id, parent: Id?, period: Period<Time>) -> Bool {
  every date: Time {
    if period.has(date) {
      @is_alive(node, date) and @chart.can_put(node, @place_under_end(parent, date), date)
    }
  }
}

// The node could go under this very parent, with no merges followed.
spec fn Hierarchy.can_move_directly(self, node: Id, parent: Id?, period: Period<Time>) -> Bool {
  every date: Time {
    if period.has(date) {
      @is_alive(node, date) and @chart.can_put(node, place_under(parent), date)
    }
  }
}

spec fn Hierarchy.can_remove(self, node: Id, period: Period<Time>) -> Bool {
  (any date: Time { period.has(date) and @is_alive(node, date) }) and every date: Time {
    if period.has(date) { @chart.can_put(node, :absent, date) }
  }
}

spec fn Hierarchy.is_alive_throughout(self, node: Id, period: Period<Time>) -> Bool {
  every date: Time {
    if period.has(date) { @is_alive(node, date) }
  }
}

// There's no parent, or else it's alive throughout the period.
spec fn Hierarchy.is_living_parent(self, parent: Id?, period: Period<Time>) -> Bool {
  if parent is some(above) { @is_alive_throughout(above, period) }
}

spec fn Hierarchy.is_absent_throughout(self, node: Id, period: Period<Time>) -> Bool {
  every date: Time {
    if period.has(date) { not @is_alive(node, date) }
  }
}

// A move is refused for the node's own lifetime, or else for a parent with no successor, or else
// for a loop.
spec fn Hierarchy.is_reason_for_move(
  self,
  reason: Reason<Id>,
  node: Id,
  period: Period<Time>,
) -> Bool {
  match reason {
    :not_alive(_) => true
    :orphan(_, _) => @is_alive_throughout(node, period)
    :cycle(_, parent) => @is_alive_throughout(node, period) and every date: Time {
      if period.has(date) { @has_successor(parent, date) }
    }
    :already_alive(_) | :already_merged(_) | :merge_cycle(_, _) => false
  }
}

// The refusal is about this change, and names the whole of the first stretch in which its reason
// holds. That is, up to and including its end, it has just the dates when the reason holds. The
// place has the parent as the caller gave it.
spec fn Hierarchy.is_true_refusal(
  self,
  refused: Refusal<Id, Time>,
  node: Id,
  period: Period<Time>,
  place: Place<Id>,
) -> Bool {
  every date: Time {
    if not is_past_end(date, refused.period.end) {
      refused.period.has(date)
        == (period.has(date) and @is_true_reason(refused.reason, node, place, date))
    }
  }
}

spec fn Hierarchy.is_true_reason(
  self,
  reason: Reason<Id>,
  node: Id,
  place: Place<Id>,
  date: Time,
) -> Bool {
  match reason {
    :already_alive(named) => named == node and @is_alive(node, date)
    :not_alive(named) => named == node and not @is_alive(node, date)
    :orphan(child, parent) => if place == :absent {
      parent == node and @place(child, date) == :under(node)
    } else {
      child == node and place == :under(parent) and not @has_successor(parent, date)
    }
    :cycle(named, parent) => named == node
      and place == :under(parent)
      and @spec_successor(parent, date) is some(successor)
      and (successor == node or @chart.is_below(successor, node, date))
    :already_merged(_) | :merge_cycle(_, _) => false
  }
}
