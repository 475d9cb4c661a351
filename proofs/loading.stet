// Lemmas about loading. Merges are given here as the links of the chart that holds them.

part of hierarchy

// If the next link's node has a place already, two links overlap, whichever is earlier in the list.
proof fn Hierarchy.second_entry_is_fault(
  self,
  stage: Stage,
  links: [Link<Id, Time>],
  taken: [Int],
  next: Int,
) {
  require @has_entered(stage, links, taken), 0 <= next < links.size, not taken.has(next)

  spec node = links[next].node
  claim every date: Time {
    if links[next].period.has(date) and @place_in(stage, node, date) != :absent {
      have_fault(links, :already_alive(node), date)
    }
  }
}

// Entering the next link where its node had no place leaves the earlier links as they were.
proof fn Hierarchy.entry_adds_link(
  self,
  after: Hierarchy<Id, Time>,
  stage: Stage,
  links: [Link<Id, Time>],
  order: [Int],
  at: Int,
) {
  require 0 <= at < order.size, 0 <= order[at] < links.size
  require @has_entered(stage, links, order[..at]), never_overlap_among(links, order[..at])
  require every node: Id {
    every date: Time {
      if links[order[at]].is_about(node, date) {
        @place_in(stage, node, date) == :absent
          and after.place_in(stage, node, date) == links[order[at]].place_in(stage)
      } else {
        after.place_in(stage, node, date) == @place_in(stage, node, date)
      }
    }
  }

  claim after.has_entered(stage, links, order[..at + 1])
  claim never_overlap_among(links, order[..at + 1])
}

proof fn Hierarchy.last_entry_completes(self, stage: Stage, links: [Link<Id, Time>], taken: [Int]) {
  require @has_entered(stage, links, taken), never_overlap_among(links, taken)
  require every i in 0..links.size { taken.has(i) }
  claim @has_entered_all(stage, links) and never_overlap(links)
}

proof fn Hierarchy.chain_follows_links(
  self,
  links: [Link<Id, Time>],
  start: Id,
  end: Id,
  date: Time,
) {
  require @is_part_of(links),
    @is_alive(start, date),
    start == end or @chart.is_below(start, end, date)
  claim lead_up(links, start, end, date)

  @chart.chain_is_path(start, date)
  @chart.chain_step(start, date)
  path_leads_up(links, @chart.chain(start, date), start, end, date)
}

// Nothing is under a node that isn't alive, so only merges can lead to it.
proof fn Hierarchy.circle_follows_links(
  self,
  links: [Link<Id, Time>],
  taken: [Int],
  start: Id,
  end: Id,
) {
  require @has_entered(:merges, links, taken)
  claim every date: Time {
    if not @is_alive(end, date) and @holds(:ends_within(start, end), date) {
      lead_up(links, start, end, date)
    }
  } by {
    @chart.ancestor_is_parent(@merged.trail_end(start, date), end, date)
    @merged.trail_is_path(start, date)
    path_leads_up(links, @merged.trail(start, date), start, end, date)
  }
}

proof fn path_leads_up<Id: Key + Copy + Owned, Time: Ordered + Copy + Owned>(
  links: [Link<Id, Time>],
  path: List<Id>,
  start: Id,
  end: Id,
  date: Time,
) {
  require path.size <= 1 << 48,
    path.first() == start,
    path.has(end),
    is_linked_path(links, path, date)
  claim lead_up(links, start, end, date)
}

// A forest's own links have no fault that a load could refuse them for.
proof fn forest_has_no_fault<Id: Key + Copy + Owned, Time: Ordered + Copy + Owned>(
  chart: Chart<Id, Time>,
  links: [Link<Id, Time>],
  reason: Reason<Id>,
  date: Time,
) {
  require chart.is_forest(), is_chart_of(chart, links), never_overlap(links)
  claim not have_fault(links, reason, date)

  if reason is :cycle(node, parent) { has_no_cycle(chart, links, node, parent, date) }
}

proof fn has_no_cycle<Id: Key + Copy + Owned, Time: Ordered + Copy + Owned>(
  chart: Chart<Id, Time>,
  links: [Link<Id, Time>],
  node: Id,
  parent: Id,
  date: Time,
) {
  require chart.has_no_loops(date), is_chart_of(chart, links)
  claim not have_fault(links, :cycle(node, parent), date)

  if is_listed_under(links, node, parent, date) {
    chart.trail_step(node, date)
    prove every path: List<Id> {
      if path.first() == parent and is_linked_path(links, path, date) { not path.has(node) }
    } by {
      if path.find(node) is some(at) { chart.path_climbs(path, date, at) }
    }
  }
}

proof fn forest_is_not_refused<Id: Key + Copy + Owned, Time: Ordered + Copy + Owned>(
  chart: Chart<Id, Time>,
  links: [Link<Id, Time>],
) {
  require chart.is_forest(), is_chart_of(chart, links), never_overlap(links)
  claim every refused: Refusal<Id, Time> { not is_true_of_links(refused, links) } by {
    forest_has_no_fault(chart, links, refused.reason, refused.period.start)
  }
}

// A hierarchy's own merges have no fault that a load could refuse them for.
proof fn Hierarchy.merges_are_not_refused(self, links: [Link<Id, Time>], merges: [Link<Id, Time>]) {
  require is_chart_of(@chart, links), is_chart_of(@merged, merges), never_overlap(merges)
  claim every refused: Refusal<Id, Time> { not is_true_of_merges(refused, links, merges) } by {
    date = refused.period.start
    if refused.reason is :merge_cycle(source, target) {
      has_no_cycle(@merged, merges, source, target, date)
    }
  }
}

internal proof fn Hierarchy.has_same_successor(
  self,
  other: Hierarchy<Id, Time>,
  links: [Link<Id, Time>],
  merges: [Merge<Id, Time>],
  node: Id,
  date: Time,
) {
  require @is_saved_as(links, merges), other.is_saved_as(links, merges)
  claim other.spec_successor(node, date) == @spec_successor(node, date)

  @merged.trail_end_stays(other.merged, node, node, date)
}
