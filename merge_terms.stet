// What a merge does, and what can be wrong with one. These are terms for claims, and none is
// compiled.

part of hierarchy

// On the later date, a node that was alive on the first is merged, or is in another life.
spec fn Hierarchy.has_resumed(self, node: Id, date: Time, later: Time) -> Bool {
  @merged.place(node, later) != :absent
    or (@is_alive(node, later)
      and any between: Time { date <= between < later and not @is_alive(node, between) })
}

// The source is merged into the target throughout the period, its children of the time are under
// the target's successor, and all else is as it was before.
spec fn Hierarchy.is_merge_of(
  self,
  before: Hierarchy<Id, Time>,
  source: Id,
  target: Id,
  period: Period<Time>,
) -> Bool {
  @merged.is_edit_of(before.merged, source, period, :under(target)) and every node: Id {
    every date: Time {
      if period.has(date) and node == source {
        @place(node, date) == :absent
      } else if period.has(date) and before.place(node, date) == :under(source) {
        before.heir(target, date) is some(heir) and @place(node, date) == :under(heir)
      } else {
        @place(node, date) == before.place(node, date)
      }
    }
  }
}

// In the period, the source has the target's successor, which is as it was. Outside it, no node's
// successor has changed.
spec fn Hierarchy.has_successors_after_merge(
  self,
  before: Hierarchy<Id, Time>,
  source: Id,
  target: Id,
  period: Period<Time>,
) -> Bool {
  every date: Time {
    if period.has(date) {
      @heir(source, date) == @heir(target, date)
        and @heir(target, date) == before.heir(target, date)
    } else {
      every node: Id { @heir(node, date) == before.heir(node, date) }
    }
  }
}

// The target, or a node that it's merged into, is the source or is under it.
spec fn Hierarchy.leads_back(self, source: Id, target: Id, date: Time) -> Bool {
  any node in @merged.trail(target, date) { node == source or @chart.is_below(node, source, date) }
}

spec fn Hierarchy.can_merge(self, source: Id, target: Id, period: Period<Time>) -> Bool {
  @is_alive(source, period.start)
    and source != target
    and @is_alive(target, period.start)
    and @strands_none_until(none, source, target, period)
    and every date: Time {
      if period.has(date) { not @leads_back(source, target, date) }
    }
}

// The refusal gives the first of a merge's five reasons that holds, and its whole first stretch.
spec fn Hierarchy.is_true_merge_refusal(
  self,
  refused: Refusal<Id, Time>,
  source: Id,
  target: Id,
  period: Period<Time>,
) -> Bool {
  if not @is_alive(source, period.start) {
    refused.reason == :not_alive(source)
      and @is_first_period(refused.period, :absent(source), period)
  } else if source == target {
    refused.reason == :merge_cycle(source, target) and refused.period == period
  } else if not @is_alive(target, period.start) {
    refused.reason == :not_alive(target)
      and @is_first_period(refused.period, :absent(target), period)
  } else if not @strands_none_until(none, source, target, period) {
    @is_orphan_refusal(refused, source, target, period)
      and @strands_none_until(refused.period.start, source, target, period)
  } else {
    refused.reason == :merge_cycle(source, target) and every date: Time {
      if not is_past_end(date, refused.period.end) {
        refused.period.has(date) == (period.has(date) and @leads_back(source, target, date))
      }
    }
  }
}

spec fn Hierarchy.can_hand_over(self, source: Id, target: Id, date: Time) -> Bool {
  not @holds(:merged(source), date)
    and not @holds(:ends_within(target, source), date)
    and every child: Id { not @holds(:stranded(child, source, target), date) }
}

// The link takes a child of the source to where the target's merges end, within this period.
spec fn Hierarchy.is_handover(
  self,
  link: Link<Id, Time>,
  source: Id,
  target: Id,
  within: Period<Time>,
) -> Bool {
  every date: Time {
    if link.period.has(date) {
      within.has(date)
        and @place(link.node, date) == :under(source)
        and link.parent == @merged.top(target, date)
    }
  }
}

// Each node is where one of the links says, or if none is about it, where it was before.
spec fn has_written<Id: Key + Copy + Owned, Time: Ordered + Copy + Owned>(
  chart: Chart<Id, Time>,
  before: Chart<Id, Time>,
  links: [Link<Id, Time>],
) -> Bool {
  every node: Id {
    every date: Time {
      if is_listed(links, node, date) {
        any link in links {
          link.is_about(node, date) and chart.place(node, date) == place_under(link.parent)
        }
      } else {
        chart.place(node, date) == before.place(node, date)
      }
    }
  }
}

// Merges as the links of the chart that holds them.
spec fn as_links<Id: Key + Copy + Owned, Time: Ordered + Copy + Owned>(
  merges: [Merge<Id, Time>],
) -> [Link<Id, Time>] {
  merges.map(merge => Link<Id, Time> {
    node: merge.source,
    parent: merge.target,
    period: merge.period,
  })
}

// It has all of these links and merges, and no others, and none is listed twice for any date.
spec fn Hierarchy.is_saved_as(self, links: [Link<Id, Time>], merges: [Merge<Id, Time>]) -> Bool {
  is_chart_of(@chart, links)
    and never_overlap(links)
    and is_chart_of(@merged, as_links(merges))
    and never_overlap(as_links(merges))
}

// The merges have this fault, on every date of the refusal's period.
spec fn is_true_of_merges<Id: Key + Copy + Owned, Time: Ordered + Copy + Owned>(
  refused: Refusal<Id, Time>,
  links: [Link<Id, Time>],
  merges: [Link<Id, Time>],
) -> Bool {
  every date: Time {
    if refused.period.has(date) {
      have_merge_fault(merges, refused.reason, date)
        and if refused.reason is :already_alive(source) { is_listed(links, source, date) }
    }
  }
}

// This is the merges' share of a fault, so it leaves out whether a source is alive.
spec fn have_merge_fault<Id: Key + Copy + Owned, Time: Ordered + Copy + Owned>(
  merges: [Link<Id, Time>],
  reason: Reason<Id>,
  date: Time,
) -> Bool {
  match reason {
    :already_alive(source) => is_listed(merges, source, date)
    :already_merged(source) => have_fault(merges, :already_alive(source), date)
    :merge_cycle(source, target) => have_fault(merges, :cycle(source, target), date)
    :not_alive(_) | :orphan(_, _) | :cycle(_, _) => false
  }
}

// A saved merge can't be added to this hierarchy for this reason, on this date of its period.
spec fn Hierarchy.clashes_with(
  self,
  merge: Merge<Id, Time>,
  reason: Reason<Id>,
  date: Time,
) -> Bool {
  merge.period.has(date) and match reason {
    :already_alive(source) => source == merge.source and @is_alive(source, date)
    :already_merged(source) => source == merge.source and @holds(:merged(source), date)
    :merge_cycle(source, target) => source == merge.source
      and target == merge.target
      and not @is_alive(source, date)
      and @holds(:ends_within(target, source), date)
    :not_alive(_) | :orphan(_, _) | :cycle(_, _) => false
  }
}
