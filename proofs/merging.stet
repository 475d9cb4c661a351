// Lemmas about where a merge leads, and what its writes do to places and successors.

part of hierarchy

// The other nodes of a trail of merges are merged, so none is the source or is under anything.
proof fn Hierarchy.only_end_leads_back(self, source: Id, target: Id, date: Time) {
  require @merged.place(source, date) == :absent
  claim @leads_back(source, target, date) == @holds(:ends_within(target, source), date)

  @merged.trail_is_path(target, date)
}

// In the period, this chart has the source's children where the target's merges end, and doesn't
// have the source. Outside it, nothing has changed.
spec fn Hierarchy.folds_to(
  self,
  chart: Chart<Id, Time>,
  source: Id,
  target: Id,
  period: Period<Time>,
) -> Bool {
  opaque
  every date: Time {
    if period.has(date) {
      chart.is_folded(@chart, source, @merged.trail_end(target, date), date)
    } else {
      every node: Id { chart.place(node, date) == @place(node, date) }
    }
  }
}

proof fn Hierarchy.writes_fold_source(
  self,
  links: [Link<Id, Time>],
  handed: Chart<Id, Time>,
  chart: Chart<Id, Time>,
  source: Id,
  target: Id,
  period: Period<Time>,
) {
  require every link in links { @is_link_under(link, target, source, period) }
  require every child: Id {
    every date: Time {
      if period.has(date) and @place(child, date) == :under(source) {
        is_listed(links, child, date)
      }
    }
  }

  require has_written(handed, @chart, links), chart.is_edit_of(handed, source, period, :absent)
  claim @folds_to(chart, source, target, period)

  // The links move the source's children, and nothing else.
  prove every node: Id {
    every date: Time {
      handed.place(node, date)
        == if period.has(date) and @place(node, date) == :under(source) {
          :under(@merged.trail_end(target, date))
        } else {
          @place(node, date)
        }
    }
  }
}

proof fn Hierarchy.fold_keeps_forest(
  self,
  chart: Chart<Id, Time>,
  source: Id,
  target: Id,
  period: Period<Time>,
) {
  require @folds_to(chart, source, target, period)
  require every date: Time {
    if period.has(date) { @can_hand_over(source, target, date) }
  }

  claim chart.is_forest()
  claim every node: Id {
    every date: Time {
      (chart.place(node, date) == :absent)
        == (@place(node, date) == :absent or (node == source and period.has(date)))
    }
  }

  prove every date: Time { chart.has_no_orphans(date) and chart.has_no_loops(date) } by {
    if period.has(date) {
      @chart.merge_keeps_date(chart, source, @merged.trail_end(target, date), date)
    } else {
      @chart.write_keeps_date(chart, source, date)
    }
  }
}

proof fn Hierarchy.fold_is_merge(
  self,
  after: Hierarchy<Id, Time>,
  source: Id,
  target: Id,
  period: Period<Time>,
) {
  require @folds_to(after.chart, source, target, period)
  require after.merged.is_edit_of(@merged, source, period, :under(target))
  require every date: Time {
    if period.has(date) { @can_hand_over(source, target, date) }
  }

  claim after.is_merge_of(self, source, target, period)
  claim after.has_successors_after_merge(self, source, target, period)

  prove every date: Time {
    if period.has(date) {
      after.spec_successor(source, date) == after.spec_successor(target, date)
        and after.spec_successor(target, date) == @spec_successor(target, date)
    }
  } by {
    after.merged.trail_end_step(source, date)
    @merged.trail_end_stays(after.merged, source, target, date)
  }

  prove every node: Id {
    every date: Time {
      if not period.has(date) {
        after.spec_successor(node, date) == @spec_successor(node, date)
      }
    }
  } by {
    @merged.trail_end_stays(after.merged, source, node, date)
  }
}
