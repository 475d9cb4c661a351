// A hierarchy as plain lists of links and merges, for a caller to show and save.

part of hierarchy

// A node is alive for this period, under this parent or, if that's none, as a root.
pub data Link<Id: Key + Copy + Owned, Time: Ordered + Copy + Owned> {
  node: Id,
  parent: Id?,
  period: Period<Time>,
}

// The source isn't alive for this period, and is merged into the target.
pub data Merge<Id: Key + Copy + Owned, Time: Ordered + Copy + Owned> {
  source: Id,
  target: Id,
  period: Period<Time>,
}

// A node's parents over its lifetime, in order. Two links only touch if their parents differ.
pub fn Hierarchy.links_of(self, node: Id) -> List<Link<Id, Time>> {
  claim every link in result { link.node == node and link.is_in(@chart) }
  claim every date: Time {
    if @is_alive(node, date) { is_listed(result, node, date) }
  }

  claim are_successive(result)

  node_links(@chart, node)
}

// The links of every node, from which, with its `merges`, `from_links` builds the same hierarchy.
// If they're loaded in this order, its roots and siblings keep theirs.
pub fn Hierarchy.links(self) -> List<Link<Id, Time>> {
  claim is_chart_of(@chart, result)
  claim never_overlap(result)

  chart_links(@chart)
}

// Every merge, with those of one source together and in order. Two of them only touch if their
// targets differ.
pub fn Hierarchy.merges(self) -> List<Merge<Id, Time>> {
  claim is_chart_of(@merged, as_links(result))
  claim never_overlap(as_links(result))

  links = chart_links(@merged)
  merges = links.map(link => Merge {
    source: link.node,
    target: link.parent else panic("the chart of merges has no roots"),
    period: link.period,
  })

  prove as_links(merges) == links
  merges
}

fn chart_links<Id: Key + Copy + Owned, Time: Ordered + Copy + Owned>(
  chart: Chart<Id, Time>,
) -> List<Link<Id, Time>> {
  claim is_chart_of(chart, result)
  claim never_overlap(result)

  var found = List<Link<Id, Time>>()
  nodes = chart.nodes()
  for at, node in nodes {
    invariant every link in found { nodes[..at].has(link.node) and link.is_in(chart) }
    invariant never_overlap(found)
    invariant every done in nodes[..at] {
      every date: Time {
        if chart.place(done, date) != :absent { is_listed(found, done, date) }
      }
    }

    prove not nodes[..at].has(node)
    found.append(node_links(chart, node))
  }

  found
}

fn node_links<Id: Key + Copy + Owned, Time: Ordered + Copy + Owned>(
  chart: Chart<Id, Time>,
  node: Id,
) -> List<Link<Id, Time>> {
  claim every link in result { link.node == node and link.is_in(chart) }
  claim every date: Time {
    if chart.place(node, date) != :absent { is_listed(result, node, date) }
  }

  claim are_successive(result)

  var found = List<Link<Id, Time>>(), next = chart.start(node)
  while next is some(start) {
    invariant every link in found { link.node == node and link.is_in(chart) }
    invariant every date: Time {
      if chart.place(node, date) != :absent and is_before_end(date, next) {
        is_listed(found, node, date)
      }
    }

    invariant are_successive(found)
    invariant if next is some(date) {
      every link in found {
        link.period.end is some(end)
          and (end < date or (end == date and place_under(link.parent) != chart.place(node, date)))
      }
    }

    period = Period { start, end: chart.next_change(node, start) }
    match chart.place(node, start) {
      :absent => {}
      :root => found.push(Link { node, parent: none, period })
      :under(parent) => found.push(Link { node, parent, period })
    }

    next = period.end
  }

  found
}
