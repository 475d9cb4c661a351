// Lemmas about the chains of a forest, and about the writes that leave it one.

part of chart

// A path that came back to a node would be a loop.
proof fn Chart.path_has_no_repeats(self, nodes: [Id], date: Time, i: Int, j: Int) {
  require @has_no_loops(date), @is_path(nodes, date)
  require 0 <= i < j < nodes.size, nodes.size <= @histories.size + 1
  claim nodes[i] != nodes[j]

  if nodes[i] == nodes[j] {
    ring = nodes[i..j]
    prove @has_no_way_up(ring, date)
  }
}

proof fn Chart.path_is_short(self, nodes: [Id], date: Time) {
  require @has_no_loops(date), @is_path(nodes, date)
  require nodes.size <= @histories.size + 1, every node in nodes { @place(node, date) != :absent }
  claim nodes.size <= @histories.size
  claim nodes.all_distinct(node => node)

  // With no repeats, a path can't have more nodes than the chart does.
  prove every j in 0..nodes.size {
    every i in 0..j { nodes[i] != nodes[j] }
  } by {
    // A repeat would be a loop.
    @path_has_no_repeats(nodes, date, i, j)
  }

  pigeonhole(nodes, node => node, @histories.keys())
}

proof fn Chart.climb_is_path(self, node: Id, date: Time, limit: Int) {
  require limit >= 0
  decreases limit

  spec nodes = @climb(node, date, limit)
  claim 0 < nodes.size <= limit + 1 and nodes[0] == node
  claim @is_path(nodes, date)
  claim nodes.size == limit + 1 or @place(nodes[nodes.size - 1], date) is not :under(_)

  if @place(node, date) is :under(parent) and limit > 0 { @climb_is_path(parent, date, limit - 1) }
}

proof fn Chart.climb_stops(self, node: Id, date: Time, limit: Int) {
  require limit >= 0
  decreases limit

  spec nodes = @climb(node, date, limit)
  claim if nodes.last() is some(last) and @place(last, date) is not :under(_) {
    @climb(node, date, limit + 1) == nodes
  }

  if @place(node, date) is :under(parent) and limit > 0 { @climb_stops(parent, date, limit - 1) }
}

// A trail is a path from its node to one that's under nothing.
internal proof fn Chart.trail_is_path(self, node: Id, date: Time) {
  require @has_no_loops(date)

  spec nodes = @trail(node, date)
  claim 0 < nodes.size <= @histories.size + 1 and nodes[0] == node
  claim @is_path(nodes, date) and @place(nodes[nodes.size - 1], date) is not :under(_)
  claim nodes[nodes.size - 1] == @trail_end(node, date)

  @climb_is_path(node, date, @histories.size)
  if @place(nodes[nodes.size - 1], date) is :under(_) { @path_is_short(nodes, date) }
}

// A trail is its node followed by its parent's trail.
internal proof fn Chart.trail_step(self, node: Id, date: Time) {
  require @has_no_loops(date)
  claim @trail(node, date)
    == if @place(node, date) is :under(parent) { [node] + @trail(parent, date) } else { [node] }

  if @place(node, date) is :under(parent) {
    @trail_is_path(node, date)
    @climb_stops(parent, date, @histories.size - 1)
  }
}

// A living node's chain is a path from it to a root, through living nodes, with none of them twice.
internal proof fn Chart.chain_is_path(self, node: Id, date: Time) {
  require @is_forest(), @place(node, date) != :absent

  spec nodes = @chain(node, date)
  claim 0 < nodes.size <= @histories.size and nodes[0] == node
  claim @is_path(nodes, date) and @place(nodes[nodes.size - 1], date) == :root
  claim every above in nodes { @place(above, date) != :absent }
  claim nodes.all_distinct(above => above)

  @trail_is_path(node, date)
  @path_is_short(nodes, date)
}

// A chain is its node followed by its parent's chain.
internal proof fn Chart.chain_step(self, node: Id, date: Time) {
  require @is_forest()
  claim @chain(node, date) == match @place(node, date) {
    :absent => []
    :root => [node]
    :under(parent) => [node] + @chain(parent, date)
  }

  @trail_step(node, date)
}

// Each step along a path is one nearer to the top.
internal proof fn Chart.path_climbs(self, nodes: [Id], date: Time, at: Int) {
  require @has_no_loops(date), @is_path(nodes, date), 0 <= at < nodes.size
  decreases at
  claim @trail(nodes[at], date).size == @trail(nodes[0], date).size - at

  if at > 0 {
    @trail_step(nodes[at - 1], date)
    @path_climbs(nodes, date, at - 1)
  }
}

internal proof fn Chart.below_step(self, node: Id, ancestor: Id, date: Time) {
  require @is_forest()
  claim @is_below(node, ancestor, date)
    == (@place(node, date) is :under(parent)
      and (parent == ancestor or @is_below(parent, ancestor, date)))

  if @place(node, date) is :under(parent) { @chain_step(parent, date) }
}

// Whatever has a node below it is alive, and is known to have a child.
internal proof fn Chart.ancestor_is_parent(self, node: Id, ancestor: Id, date: Time) {
  require @is_forest()
  decreases @chain(node, date).size
  claim if @is_below(node, ancestor, date) {
    @place(ancestor, date) != :absent and @index.may_have_children(ancestor, date)
  }

  @chain_step(node, date)
  if @place(node, date) is :under(parent) { @ancestor_is_parent(parent, ancestor, date) }
}

// If only one node has moved, and a chain didn't pass through it, that chain still leads to a root.
proof fn Chart.chain_leads_up(
  self,
  after: Chart<Id, Time>,
  moved: Id,
  start: Id,
  nodes: [Id],
  date: Time,
) {
  require @is_forest(), after.has_no_way_up(nodes, date)
  require every other: Id {
    other == moved or after.place(other, date) == @place(other, date)
  }

  require @place(start, date) != :absent, not @chain(start, date).has(moved)
  decreases @chain(start, date).size
  claim not nodes.has(start)

  @chain_step(start, date)
  if @place(start, date) is :under(parent) { @chain_leads_up(after, moved, parent, nodes, date) }
}

proof fn Chart.write_makes_no_loop(
  self,
  after: Chart<Id, Time>,
  moved: Id,
  nodes: List<Id>,
  date: Time,
) {
  require @is_forest(), nodes.size <= 1 << 48
  require every other: Id {
    other == moved or after.place(other, date) == @place(other, date)
  }

  require after.place(moved, date) == @place(moved, date)
    or @can_put(moved, after.place(moved, date), date)
  claim not after.has_no_way_up(nodes, date)

  if after.has_no_way_up(nodes, date) {
    // There was no loop before, so this one runs through the moved node, and so its new parent.
    prove nodes.has(moved) and after.place(moved, date) != @place(moved, date)
    if after.place(moved, date) is :under(parent) {
      @chain_step(parent, date)
      @chain_leads_up(after, moved, parent, nodes, date)
    }
  }
}

internal proof fn Chart.write_keeps_date(self, after: Chart<Id, Time>, moved: Id, date: Time) {
  require @is_forest()
  require every other: Id {
    other == moved or after.place(other, date) == @place(other, date)
  }

  require after.place(moved, date) == @place(moved, date)
    or @can_put(moved, after.place(moved, date), date)
  claim after.has_no_orphans(date)
  claim after.has_no_loops(date)

  prove every nodes: List<Id> { not after.has_no_way_up(nodes, date) } by {
    @write_makes_no_loop(after, moved, nodes, date)
  }
}

// Putting a node where it can go, on each date of a period, leaves a forest.
internal proof fn Chart.edit_keeps_forest(
  self,
  after: Chart<Id, Time>,
  node: Id,
  period: Period<Time>,
  place: Place<Id>,
) {
  require @is_forest(), after.is_edit_of(self, node, period, place)
  require every date: Time {
    if period.has(date) { @can_put(node, place, date) }
  }

  claim after.is_forest()

  prove every date: Time { after.has_no_orphans(date) and after.has_no_loops(date) } by {
    @write_keeps_date(after, node, date)
  }
}

// If only one node has moved, whatever was below it is still at least as deep.
proof fn Chart.stays_below(self, after: Chart<Id, Time>, moved: Id, start: Id, date: Time) {
  require @is_forest(), after.is_forest()
  require every other: Id {
    other == moved or after.place(other, date) == @place(other, date)
  }

  require start == moved or @is_below(start, moved, date)
  decreases @chain(start, date).size
  claim after.chain(start, date).size >= after.chain(moved, date).size

  @chain_step(start, date)
  if start != moved and @place(start, date) is :under(parent) {
    @stays_below(after, moved, parent, date)
  }
}

// Putting a node where it can't go, on any date, leaves a loop or an orphan.
internal proof fn Chart.write_breaks_forest(self, after: Chart<Id, Time>, node: Id, date: Time) {
  require @is_forest(), not @can_put(node, after.place(node, date), date)
  require every other: Id {
    other == node or after.place(other, date) == @place(other, date)
  }

  claim not after.is_forest()

  if after.is_forest() {
    @chain_step(node, date)

    // A parent that was below the node would be at least as deep as its own child.
    if after.place(node, date) is :under(parent) { @stays_below(after, node, parent, date) }
  }
}

// `can_put` allows just the edits that leave a forest.
internal proof fn Chart.can_put_is_exact(self, node: Id, period: Period<Time>, place: Place<Id>) {
  require @is_forest()

  spec is_allowed = every date: Time {
    if period.has(date) { @can_put(node, place, date) }
  }

  claim every after: Chart<Id, Time> {
    if after.is_edit_of(self, node, period, place) { after.is_forest() == is_allowed }
  } by {
    if is_allowed { @edit_keeps_forest(after, node, period, place) }
    prove every date: Time {
      if period.has(date) and not @can_put(node, place, date) { not after.is_forest() }
    } by {
      @write_breaks_forest(after, node, date)
    }
  }
}
