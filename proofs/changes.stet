// Lemmas about the writes of an add or a move.

part of hierarchy

// A node's merges end at itself while it isn't merged, and so while it's alive.
proof fn Hierarchy.stands_for_itself(self, node: Id) {
  claim every date: Time {
    if @merged.place(node, date) == :absent { @merged.trail_end(node, date) == node }
  } by {
    // A trail that's under nothing has no step to take.
    @merged.trail_end_step(node, date)
  }
}

// An add or a move leaves a forest just if its node can go under the end of its parent's merges on
// each date.
proof fn Hierarchy.can_put_under_is_exact(self, node: Id, parent: Id?, period: Period<Time>) {
  spec is_allowed = every date: Time {
    if period.has(date) { @chart.can_put(node, @place_under_end(parent, date), date) }
  }

  claim every after: Chart<Id, Time> {
    if @puts_under(after, node, parent, period) { after.is_forest() == is_allowed }
  } by {
    prove every date: Time {
      if is_allowed { after.has_no_orphans(date) and after.has_no_loops(date) }
    } by {
      @chart.write_keeps_date(after, node, date)
    }

    prove every date: Time {
      if period.has(date) and not @chart.can_put(node, @place_under_end(parent, date), date) {
        not after.is_forest()
      }
    } by {
      @chart.write_breaks_forest(after, node, date)
    }
  }
}

proof fn Hierarchy.writes_put_under(
  self,
  links: [Link<Id, Time>],
  chart: Chart<Id, Time>,
  node: Id,
  parent: Id,
  period: Period<Time>,
) {
  require every link in links {
    link.node == node and @is_link_under(link, parent, none, period)
  }

  require every date: Time {
    if period.has(date) { is_listed(links, node, date) }
  }

  require has_written(chart, @chart, links)
  claim @puts_under(chart, node, parent, period)
}
