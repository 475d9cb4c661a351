// Lemmas about where a merge leads, and what it does to successors.

part of hierarchy

// The other nodes of a trail of merges are merged, so none is the source or is under anything.
proof fn Hierarchy.only_top_leads_back(self, source: Id, target: Id, date: Time) {
  require @merged.place(source, date) == :absent
  claim @leads_back(source, target, date) == @holds(:ends_within(target, source), date)

  @merged.trail_is_path(target, date)
  nodes = @merged.trail(target, date)
  prove every i in 0..nodes.size - 1 { @merged.place(nodes[i], date) == :under(nodes[i + 1]) }
}

proof fn Hierarchy.merge_gives_successors(
  self,
  after: Hierarchy<Id, Time>,
  source: Id,
  target: Id,
  period: Period<Time>,
) {
  require after.is_merge_of(self, source, target, period)
  require every date: Time {
    if period.has(date) { @can_hand_over(source, target, date) }
  }

  claim after.has_successors_after_merge(self, source, target, period)

  prove every date: Time {
    if period.has(date) {
      after.heir(source, date) == after.heir(target, date)
        and after.heir(target, date) == @heir(target, date)
    }
  } by {
    after.merged.top_step(source, date)
    @merged.top_stays(after.merged, source, target, date)
  }

  prove every node: Id {
    every date: Time {
      if not period.has(date) { after.heir(node, date) == @heir(node, date) }
    }
  } by {
    @merged.top_stays(after.merged, source, node, date)
  }
}
