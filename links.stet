// A hierarchy as plain rows, for a caller to show, save and load.

part of hierarchy

// A node is alive for this period, under this parent or, if that's none, as a root.
pub data Link<Id: Key + Copy + Owned, Time: Ordered + Copy + Owned> {
  node: Id,
  parent: Id?,
  period: Period<Time>,
}

// A node's parents over its lifetime, in order. Two links only touch if their parents differ.
pub fn Hierarchy.links_of(self, node: Id) -> List<Link<Id, Time>> {
  var found = List<Link<Id, Time>>(), next = @first_alive(node)
  while next is some(start) {
    period = Period { start, end: @next_change(node, start) }
    match @place(node, start) {
      :absent => {}
      :root => found.push(Link { node, parent: none, period })
      :under(parent) => found.push(Link { node, parent, period })
    }

    next = period.end
  }

  found
}

// The links of every node, from which `from_links` builds the same hierarchy.
pub fn Hierarchy.links(self) -> List<Link<Id, Time>> {
  @chart.nodes().flat_map(node => @links_of(node))
}

// Builds a hierarchy from links in any order. It fails if two links of one node overlap, or if they
// would leave a loop or an orphan on any date.
pub fn Hierarchy.from_links(links: [Link<Id, Time>]) -> Hierarchy<Id, Time>
    fails Refusal<Id, Time> {
  // Every node starts as a root, so that a child's link can come before its parent's. Any part of
  // a forest is a forest, so then a move is only refused if the links as a whole are wrong.
  var built = Hierarchy<Id, Time>.new()
  for link in links { built.add(link.node, none, link.period) }
  for link in links {
    if link.parent is not none { built.move_during(link.node, link.parent, link.period) }
  }

  built
}
