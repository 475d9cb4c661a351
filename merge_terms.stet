// What a merge does, and what can be wrong with one. These are terms for claims, and none is
// compiled.

part of hierarchy

// On the later date, a node that was alive on the first is merged, or is in another life.
spec fn Hierarchy.has_resumed(self, node: Id, date: Time, later: Time) -> Bool {
  @merged.place(node, later) != :absent
    or (@is_alive(node, later)
      and any between: Time { date <= between < later and not @is_alive(node, between) })
}

// The source is merged into the target throughout the period, its children of the time are under
// the target's successor, and all else is as it was before.
spec fn Hierarchy.is_merge_of(
  self,
  before: Hierarchy<Id, Time>,
  source: Id,
  target: Id,
  period: Period<Time>,
) -> Bool {
  @merged.is_edit_of(before.merged, source, period, :under(target)) and every node: Id {
    every date: Time {
      if period.has(date) and node == source {
        @place(node, date) == :absent
      } else if period.has(date) and before.place(node, date) == :under(source) {
        before.spec_successor(target, date) is some(successor)
          and @place(node, date) == :under(successor)
      } else {
        @place(node, date) == before.place(node, date)
      }
    }
  }
}

// In the period, the source has the target's successor, which is as it was. Outside it, no node's
// successor has changed.
spec fn Hierarchy.has_successors_after_merge(
  self,
  before: Hierarchy<Id, Time>,
  source: Id,
  target: Id,
  period: Period<Time>,
) -> Bool {
  every date: Time {
    if period.has(date) {
      @spec_successor(source, date) == @spec_successor(target, date)
        and @spec_successor(target, date) == before.spec_successor(target, date)
    } else {
      every node: Id {
        @spec_successor(node, date) == before.spec_successor(node, date)
      }
    }
  }
}

// The target, or a node that it's merged into, is the source or is under it.
spec fn Hierarchy.leads_back(self, source: Id, target: Id, date: Time) -> Bool {
  any node in @merged.trail(target, date) { node == source or @chart.is_below(node, source, date) }
}

spec fn Hierarchy.can_merge(self, source: Id, target: Id, period: Period<Time>) -> Bool {
  @is_alive(source, period.start)
    and source != target
    and @is_alive(target, period.start)
    and @strands_none_until(none, source, target, period)
    and every date: Time {
      if period.has(date) { not @leads_back(source, target, date) }
    }
}

// The refusal gives the first of a merge's five reasons that holds, and its whole first stretch.
spec fn Hierarchy.is_true_merge_refusal(
  self,
  refused: Refusal<Id, Time>,
  source: Id,
  target: Id,
  period: Period<Time>,
) -> Bool {
  if not @is_alive(source, period.start) {
    refused.reason == :not_alive(source)
      and @is_first_period(refused.period, :absent(source), period)
  } else if source == target {
    refused.reason == :merge_cycle(source, target) and refused.period == period
  } else if not @is_alive(target, period.start) {
    refused.reason == :not_alive(target)
      and @is_first_period(refused.period, :absent(target), period)
  } else if not @strands_none_until(none, source, target, period) {
    @is_orphan_refusal(refused, source, target, period)
      and @strands_none_until(refused.period.start, source, target, period)
  } else {
    refused.reason == :merge_cycle(source, target) and every date: Time {
      if not is_past_end(date, refused.period.end) {
        refused.period.has(date) == (period.has(date) and @leads_back(source, target, date))
      }
    }
  }
}

spec fn Hierarchy.can_hand_over(self, source: Id, target: Id, date: Time) -> Bool {
  not @holds(:merged(source), date)
    and not @holds(:ends_within(target, source), date)
    and every child: Id { not @holds(:stranded(child, source, target), date) }
}
