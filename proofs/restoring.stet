// Lemmas about loading merges, which are given here as the links of the chart that holds them.

part of hierarchy

// It has the rows at these positions, and nothing else.
spec fn has_rows_of<Id: Key + Copy + Owned, Time: Ordered + Copy + Owned>(
  chart: Chart<Id, Time>,
  rows: [Link<Id, Time>],
  taken: [Int],
) -> Bool {
  (every i, row in rows {
    if taken.has(i) { row.is_in(chart) }
  })
    and every node: Id {
      every date: Time {
        if chart.place(node, date) != :absent { is_listed_among(rows, taken, node, date) }
      }
    }
}

proof fn has_all_rows<Id: Key + Copy + Owned, Time: Ordered + Copy + Owned>(
  chart: Chart<Id, Time>,
  rows: [Link<Id, Time>],
  taken: [Int],
) {
  require has_rows_of(chart, rows, taken), never_overlap_among(rows, taken)
  require every i in 0..rows.size { taken.has(i) }
  claim is_chart_of(chart, rows) and never_overlap(rows)
}

// If the next row's source is merged already, two rows overlap, whichever is earlier in the list.
proof fn Hierarchy.second_merge_is_fault(self, rows: [Link<Id, Time>], taken: [Int], next: Int) {
  require has_rows_of(@merged, rows, taken), 0 <= next < rows.size, not taken.has(next)

  spec node = rows[next].node
  claim every date: Time {
    if rows[next].period.has(date) and @merged.place(node, date) != :absent {
      have_fault(rows, :already_alive(node), date)
    }
  }
}

// Nothing is under a node that isn't alive, so only merges can lead to it.
proof fn Hierarchy.circle_follows_rows(
  self,
  rows: [Link<Id, Time>],
  taken: [Int],
  start: Id,
  end: Id,
) {
  require has_rows_of(@merged, rows, taken)
  claim every date: Time {
    if not @is_alive(end, date) and @holds(:ends_within(start, end), date) {
      lead_up(rows, start, end, date)
    }
  } by {
    @chart.ancestor_is_parent(@merged.trail_end(start, date), end, date)
    @merged.trail_is_path(start, date)
    path_leads_up(rows, @merged.trail(start, date), start, end, date)
  }
}

// A hierarchy's own merges have no fault that a load could refuse them for.
proof fn Hierarchy.merges_are_not_refused(self, links: [Link<Id, Time>], rows: [Link<Id, Time>]) {
  require is_chart_of(@chart, links), is_chart_of(@merged, rows), never_overlap(rows)
  claim every refused: Refusal<Id, Time> { not is_true_of_merges(refused, links, rows) } by {
    date = refused.period.start
    if refused.reason is :merge_cycle(source, target) {
      has_no_cycle(@merged, rows, source, target, date)
    }
  }
}

internal proof fn Hierarchy.has_same_successor(
  self,
  other: Hierarchy<Id, Time>,
  links: [Link<Id, Time>],
  merges: [Merge<Id, Time>],
  node: Id,
  date: Time,
) {
  require @is_saved_as(links, merges), other.is_saved_as(links, merges)
  claim other.spec_successor(node, date) == @spec_successor(node, date)

  @merged.trail_end_stays(other.merged, node, node, date)
}
