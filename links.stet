// A hierarchy as plain rows, for a caller to show, save and load.

part of hierarchy

// A node is alive for this period, under this parent or, if that's none, as a root.
pub data Link<Id: Key + Copy + Owned, Time: Ordered + Copy + Owned> {
  node: Id,
  parent: Id?,
  period: Period<Time>,
}

// A node's parents over its lifetime, in order. Two links only touch if their parents differ.
pub fn Hierarchy.links_of(self, node: Id) -> List<Link<Id, Time>> {
  claim every link in result { link.node == node and link.is_in(@chart) }
  claim every date: Time {
    if @is_alive(node, date) { is_listed(result, node, date) }
  }

  claim are_successive(result)

  var found = List<Link<Id, Time>>(), next = @first_alive(node)
  while next is some(start) {
    invariant every link in found { link.node == node and link.is_in(@chart) }
    invariant every date: Time {
      if @is_alive(node, date) and is_before_end(date, next) { is_listed(found, node, date) }
    }

    invariant are_successive(found)
    invariant if next is some(date) {
      every link in found {
        link.period.end is some(end)
          and (end < date or (end == date and place_under(link.parent) != @place(node, date)))
      }
    }

    period = Period { start, end: @next_change(node, start) }
    match @place(node, start) {
      :absent => {}
      :root => found.push(Link { node, parent: none, period })
      :under(parent) => found.push(Link { node, parent, period })
    }

    next = period.end
  }

  found
}

// The links of every node, from which `from_links` builds the same hierarchy.
pub fn Hierarchy.links(self) -> List<Link<Id, Time>> {
  claim is_chart_of(@chart, result)
  claim never_overlap(result)

  var found = List<Link<Id, Time>>()
  nodes = @chart.nodes()
  for at, node in nodes {
    invariant every link in found { nodes[..at].has(link.node) and link.is_in(@chart) }
    invariant never_overlap(found)
    invariant every done in nodes[..at] {
      every date: Time {
        if @is_alive(done, date) { is_listed(found, done, date) }
      }
    }

    prove not nodes[..at].has(node)
    found.append(@links_of(node))
  }

  found
}

// Builds a hierarchy from links in any order. It fails if two links of one node overlap, or if they
// would leave a loop or an orphan on any date.
pub fn Hierarchy.from_links(links: [Link<Id, Time>]) -> Hierarchy<Id, Time>
    fails Refusal<Id, Time> {
  // Every node starts as a root, so that a child's link can come before its parent's. Any part of
  // a forest is a forest, so then a move is only refused if the links as a whole are wrong.
  var built = Hierarchy<Id, Time>.new()
  for link in links { built.add(link.node, none, link.period) }
  for link in links {
    if link.parent is not none { built.move_during(link.node, link.parent, link.period) }
  }

  built
}

spec fn Link.is_about(self, node: Id, date: Time) -> Bool { @node == node and @period.has(date) }

// The chart has the node where this link says, throughout its period.
spec fn Link.is_in(self, chart: Chart<Id, Time>) -> Bool {
  every date: Time {
    if @period.has(date) { chart.place(@node, date) == place_under(@parent) }
  }
}

spec fn is_listed<Id: Key + Copy + Owned, Time: Ordered + Copy + Owned>(
  links: [Link<Id, Time>],
  node: Id,
  date: Time,
) -> Bool {
  any link in links { link.is_about(node, date) }
}

// The chart has all of these links, and nothing else.
spec fn is_chart_of<Id: Key + Copy + Owned, Time: Ordered + Copy + Owned>(
  chart: Chart<Id, Time>,
  links: [Link<Id, Time>],
) -> Bool {
  (every link in links { link.is_in(chart) }) and every node: Id {
    every date: Time {
      if chart.place(node, date) != :absent { is_listed(links, node, date) }
    }
  }
}

// No node has two links on one date.
spec fn never_overlap<Id: Key + Copy + Owned, Time: Ordered + Copy + Owned>(
  links: [Link<Id, Time>],
) -> Bool {
  every j in 0..links.size {
    every i in 0..j {
      every date: Time {
        not (links[i].period.has(date) and links[j].is_about(links[i].node, date))
      }
    }
  }
}

// Each link ends by the time that a later one starts, and they only touch if their parents differ.
spec fn are_successive<Id: Key + Copy + Owned, Time: Ordered + Copy + Owned>(
  links: [Link<Id, Time>],
) -> Bool {
  every j in 0..links.size {
    every i in 0..j {
      links[i].period.end is some(end)
        and (end < links[j].period.start
          or (end == links[j].period.start and links[i].parent != links[j].parent))
    }
  }
}
