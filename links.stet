// A hierarchy as plain rows, for a caller to show, save and load.

part of hierarchy

// A node is alive for this period, under this parent or, if that's none, as a root.
pub data Link<Id: Key + Copy + Owned, Time: Ordered + Copy + Owned> {
  node: Id,
  parent: Id?,
  period: Period<Time>,
}

// A node's parents over its lifetime, in order. Two links only touch if their parents differ.
pub fn Hierarchy.links_of(self, node: Id) -> List<Link<Id, Time>> {
  claim every link in result { link.node == node and link.is_in(@chart) }
  claim every date: Time {
    if @is_alive(node, date) { is_listed(result, node, date) }
  }

  claim are_successive(result)

  node_links(@chart, node)
}

fn node_links<Id: Key + Copy + Owned, Time: Ordered + Copy + Owned>(
  chart: Chart<Id, Time>,
  node: Id,
) -> List<Link<Id, Time>> {
  claim every link in result { link.node == node and link.is_in(chart) }
  claim every date: Time {
    if chart.place(node, date) != :absent { is_listed(result, node, date) }
  }

  claim are_successive(result)

  var found = List<Link<Id, Time>>(), next = chart.start(node)
  while next is some(start) {
    invariant every link in found { link.node == node and link.is_in(chart) }
    invariant every date: Time {
      if chart.place(node, date) != :absent and is_before_end(date, next) {
        is_listed(found, node, date)
      }
    }

    invariant are_successive(found)
    invariant if next is some(date) {
      every link in found {
        link.period.end is some(end)
          and (end < date or (end == date and place_under(link.parent) != chart.place(node, date)))
      }
    }

    period = Period { start, end: chart.next_change(node, start) }
    match chart.place(node, start) {
      :absent => {}
      :root => found.push(Link { node, parent: none, period })
      :under(parent) => found.push(Link { node, parent, period })
    }

    next = period.end
  }

  found
}

// The links of every node, from which, with its `merges`, `from_links` builds the same hierarchy.
// If they're loaded in this order, its roots and siblings keep theirs.
pub fn Hierarchy.links(self) -> List<Link<Id, Time>> {
  claim is_chart_of(@chart, result)
  claim never_overlap(result)

  chart_links(@chart)
}

fn chart_links<Id: Key + Copy + Owned, Time: Ordered + Copy + Owned>(
  chart: Chart<Id, Time>,
) -> List<Link<Id, Time>> {
  claim is_chart_of(chart, result)
  claim never_overlap(result)

  var found = List<Link<Id, Time>>()
  nodes = chart.nodes()
  for at, node in nodes {
    invariant every link in found { nodes[..at].has(link.node) and link.is_in(chart) }
    invariant never_overlap(found)
    invariant every done in nodes[..at] {
      every date: Time {
        if chart.place(done, date) != :absent { is_listed(found, done, date) }
      }
    }

    prove not nodes[..at].has(node)
    found.append(node_links(chart, node))
  }

  found
}

// Builds a hierarchy from links and merges, each in any order. It fails if two rows of one node
// overlap, or if on any date the links would leave a loop or an orphan, or the merges a circle.
pub fn Hierarchy.from_links(
  links: [Link<Id, Time>],
  merges: [Merge<Id, Time>] = [],
) -> Hierarchy<Id, Time> fails Refusal<Id, Time> {
  claim if succeeds { result.is_saved_as(links, merges) }
  claim if fails refused {
    is_true_of_links(refused, links) or is_true_of_merges(refused, links, as_links(merges))
  }

  claim every saved: Hierarchy<Id, Time> {
    if saved.is_saved_as(links, merges) { succeeds }
  } by {
    saved.merges_are_not_refused(links, as_links(merges))
  }

  Hierarchy.with_merges(load_chart(links), merges)
}

fn load_chart<Id: Key + Copy + Owned, Time: Ordered + Copy + Owned>(
  links: [Link<Id, Time>],
) -> Chart<Id, Time> fails Refusal<Id, Time> {
  claim if succeeds {
    result.is_forest() and is_chart_of(result, links) and never_overlap(links)
  }

  claim if fails refused { is_true_of_links(refused, links) }
  claim every saved: Chart<Id, Time> {
    if saved.is_forest() and is_chart_of(saved, links) and never_overlap(links) { succeeds }
  } by {
    forest_is_not_refused(saved, links)
  }

  // Taking the oldest first means that no link has to be checked against later moves, or put in
  // front of them.
  order = oldest_first(links)

  // Every node starts as a root, so that a child's link can come before its parent's. Any part of
  // a forest is a forest, so then a move is only refused if the links as a whole are wrong.
  var built = Hierarchy.as_roots(links, order)
  for at, position in order {
    invariant every i, other in links {
      every date: Time {
        if other.period.has(date) {
          built.place(other.node, date)
            == if order[..at].has(i) { place_under(other.parent) } else { :root }
        }
      }
    }

    invariant built.is_part_of(links) and built.has_no_merges()

    link = links[position]
    parent = link.parent else continue
    prove every date: Time {
      if built.is_alive(parent, date)
          and (parent == link.node or built.chart.is_below(parent, link.node, date)) {
        lead_up(links, parent, link.node, date)
      }
    } by {
      built.chain_follows_links(links, parent, link.node, date)
    }

    // The merges are loaded later, so this refuses a parent that isn't alive, even if it's merged.
    proof built.stands_for_itself(parent)
    built.move_during(link.node, link.parent, link.period)
  }

  built.chart
}

// The links' positions, in the order of their starts.
fn oldest_first<Id: Key + Copy + Owned, Time: Ordered + Copy + Owned>(
  links: [Link<Id, Time>],
) -> List<Int> {
  claim is_reordering(result, links.size)

  var order = List.filled_by(links.size, position => position)
  order.sort_by(position => links[position].period.start)
  order
}

// Gives each node its lifetime, and no parent. The links are taken in the given order, but the
// nodes are ranked by their first links in the list.
fn Hierarchy.as_roots(links: [Link<Id, Time>], order: [Int]) -> Hierarchy<Id, Time>
    fails Refusal<Id, Time> {
  proved require is_reordering(order, links.size)
  claim if succeeds {
    result.has_only_roots(links) and result.has_no_merges() and never_overlap(links)
  }

  claim if fails refused { is_true_of_links(refused, links) }

  var chart = Chart<Id, Time>.new()
  for link in links { chart.enroll(link.node) }

  var built = Hierarchy { chart, merged: Chart.new() }
  for at, position in order {
    invariant built.has_roots_of(links, order[..at]) and never_overlap_among(links, order[..at])

    link = links[position]
    proof built.second_life_is_fault(links, order[..at], position)
    built.add(link.node, none, link.period)
  }

  proof built.has_taken_all(links, order[..order.size])
  built
}
