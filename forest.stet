// What it means for a chart to be a forest. These are terms for claims, and none is compiled.

part of chart

internal spec fn Chart.is_forest(self) -> Bool {
  every date: Time { @has_no_orphans(date) and @has_no_loops(date) }
}

// A chart of merges has no loops either, but its trails end at nodes that it doesn't have.
internal spec fn Chart.is_loop_free(self) -> Bool {
  every date: Time { @has_no_loops(date) }
}

internal spec fn Chart.has_no_orphans(self, date: Time) -> Bool {
  every node: Id {
    if @place(node, date) is :under(parent) { @place(parent, date) != :absent }
  }
}

internal spec fn Chart.has_no_loops(self, date: Time) -> Bool {
  every nodes: List<Id> { not @has_no_way_up(nodes, date) }
}

// Each of these nodes has one of them as its parent, which is true of the nodes of any loop.
spec fn Chart.has_no_way_up(self, nodes: [Id], date: Time) -> Bool {
  nodes.size > 0
    and every node in nodes { @place(node, date) is :under(parent) and nodes.has(parent) }
}

// Each node but the last is directly under the next.
internal spec fn Chart.is_path(self, nodes: [Id], date: Time) -> Bool {
  every i in 1..nodes.size { @place(nodes[i - 1], date) == :under(nodes[i]) }
}

// A node and its ancestors, or nothing if it isn't alive.
internal spec fn Chart.chain(self, node: Id, date: Time) -> [Id] {
  opaque
  if @place(node, date) == :absent { [] } else { @trail(node, date) }
}

// A node, what it's under, what that's under and so on, whether or not the last of them is absent.
internal spec fn Chart.trail(self, node: Id, date: Time) -> [Id] {
  opaque
  @climb(node, date, @histories.size)
}

// Where a node's trail ends.
internal spec fn Chart.trail_end(self, node: Id, date: Time) -> Id {
  opaque
  @trail(node, date).last() else node
}

// The limit is only here so that this ends. With no loops, no trail has more steps than there are
// nodes.
spec fn Chart.climb(self, node: Id, date: Time, limit: Int) -> [Id] {
  decreases max(limit, 0)

  match @place(node, date) {
    :absent | :root => [node]
    :under(parent) => if limit <= 0 { [node] } else { [node] + @climb(parent, date, limit - 1) }
  }
}

// Whether a node is somewhere under another.
internal spec fn Chart.is_below(self, node: Id, ancestor: Id, date: Time) -> Bool {
  @place(node, date) is :under(parent) and @chain(parent, date).has(ancestor)
}

// Whether a node could take this place on a date without making an orphan or a loop.
internal spec fn Chart.can_put(self, node: Id, place: Place<Id>, date: Time) -> Bool {
  match place {
    :absent => every child: Id { @place(child, date) != :under(node) }
    :root => true
    :under(parent) =>
      @place(parent, date) != :absent and parent != node and not @is_below(parent, node, date)
  }
}
