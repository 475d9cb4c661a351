// Lemmas about loading links, and terms for a hierarchy that's partly loaded.

part of hierarchy

proof fn Hierarchy.chain_follows_links(
  self,
  links: [Link<Id, Time>],
  start: Id,
  end: Id,
  date: Time,
) {
  require @is_part_of(links),
    @is_alive(start, date),
    start == end or @chart.is_below(start, end, date)
  claim lead_up(links, start, end, date)

  @chart.chain_is_path(start, date)
  @chart.chain_step(start, date)
  path_leads_up(links, @chart.chain(start, date), start, end, date)
}

proof fn path_leads_up<Id: Key + Copy + Owned, Time: Ordered + Copy + Owned>(
  links: [Link<Id, Time>],
  path: List<Id>,
  start: Id,
  end: Id,
  date: Time,
) {
  require path.size <= 1 << 48,
    path.first() == start,
    path.has(end),
    is_linked_path(links, path, date)
  claim lead_up(links, start, end, date)
}

spec fn Hierarchy.has_only_roots(self, links: [Link<Id, Time>]) -> Bool {
  every node: Id {
    every date: Time {
      @place(node, date) == if is_listed(links, node, date) { :root } else { :absent }
    }
  }
}

spec fn Hierarchy.has_no_merges(self) -> Bool {
  every node: Id {
    every date: Time { @merged.place(node, date) == :absent }
  }
}

// It has the lifetimes that the links give, and some of the parents.
spec fn Hierarchy.is_part_of(self, links: [Link<Id, Time>]) -> Bool {
  every node: Id {
    every date: Time {
      @is_alive(node, date) == is_listed(links, node, date)
        and if @place(node, date) is :under(parent) { is_listed_under(links, node, parent, date) }
    }
  }
}

// A forest's own links have no fault that a load could refuse them for.
proof fn forest_has_no_fault<Id: Key + Copy + Owned, Time: Ordered + Copy + Owned>(
  chart: Chart<Id, Time>,
  links: [Link<Id, Time>],
  reason: Reason<Id>,
  date: Time,
) {
  require chart.is_forest(), is_chart_of(chart, links), never_overlap(links)
  claim not have_fault(links, reason, date)

  if reason is :cycle(node, parent) { has_no_cycle(chart, links, node, parent, date) }
}

proof fn has_no_cycle<Id: Key + Copy + Owned, Time: Ordered + Copy + Owned>(
  chart: Chart<Id, Time>,
  links: [Link<Id, Time>],
  node: Id,
  parent: Id,
  date: Time,
) {
  require chart.has_no_loops(date), is_chart_of(chart, links)
  claim not have_fault(links, :cycle(node, parent), date)

  if is_listed_under(links, node, parent, date) {
    chart.trail_step(node, date)
    prove every path: List<Id> {
      if path.first() == parent and is_linked_path(links, path, date) { not path.has(node) }
    } by {
      if path.find(node) is some(at) { chart.path_climbs(path, date, at) }
    }
  }
}

proof fn forest_is_not_refused<Id: Key + Copy + Owned, Time: Ordered + Copy + Owned>(
  chart: Chart<Id, Time>,
  links: [Link<Id, Time>],
) {
  require chart.is_forest(), is_chart_of(chart, links), never_overlap(links)
  claim every refused: Refusal<Id, Time> { not is_true_of_links(refused, links) } by {
    forest_has_no_fault(chart, links, refused.reason, refused.period.start)
  }
}

// It has each position in a list of this size once, and nothing else.
spec fn is_reordering(order: [Int], size: Int) -> Bool {
  (every position: Int { order.has(position) == (0 <= position < size) })
    and order.all_distinct(position => position)
}

// It has the links at these positions, as roots, and nothing else.
spec fn Hierarchy.has_roots_of(self, links: [Link<Id, Time>], taken: [Int]) -> Bool {
  every node: Id {
    every date: Time {
      @place(node, date) == if is_listed_among(links, taken, node, date) { :root } else { :absent }
    }
  }
}

spec fn is_listed_among<Id: Key + Copy + Owned, Time: Ordered + Copy + Owned>(
  links: [Link<Id, Time>],
  taken: [Int],
  node: Id,
  date: Time,
) -> Bool {
  any i, link in links { taken.has(i) and link.is_about(node, date) }
}

spec fn never_overlap_among<Id: Key + Copy + Owned, Time: Ordered + Copy + Owned>(
  links: [Link<Id, Time>],
  taken: [Int],
) -> Bool {
  every j in 0..links.size {
    every i in 0..j {
      every date: Time {
        if taken.has(i) and taken.has(j) {
          not (links[i].period.has(date) and links[j].is_about(links[i].node, date))
        }
      }
    }
  }
}

// If the next link's node is alive already, two links overlap, whichever is earlier in the list.
proof fn Hierarchy.second_life_is_fault(self, links: [Link<Id, Time>], taken: [Int], next: Int) {
  require @has_roots_of(links, taken), 0 <= next < links.size, not taken.has(next)

  spec node = links[next].node
  claim every date: Time {
    if links[next].period.has(date) and @is_alive(node, date) {
      have_fault(links, :already_alive(node), date)
    }
  }
}

proof fn Hierarchy.has_taken_all(self, links: [Link<Id, Time>], taken: [Int]) {
  require @has_roots_of(links, taken), never_overlap_among(links, taken)
  require every i in 0..links.size { taken.has(i) }
  claim @has_only_roots(links) and never_overlap(links)
}
