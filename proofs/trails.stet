// Lemmas about where trails end, and about the writes that a merge makes to each chart.

part of chart

internal proof fn Chart.trail_end_step(self, node: Id, date: Time) {
  require @has_no_loops(date)
  claim @trail_end(node, date)
    == if @place(node, date) is :under(parent) { @trail_end(parent, date) } else { node }

  @trail_step(node, date)
}

// A trail that ends at another node ends at one that's known to have a child.
internal proof fn Chart.trail_end_is_parent(self, node: Id, date: Time) {
  require @has_no_loops(date)
  decreases @trail(node, date).size
  claim @trail_end(node, date) == node or @index.may_have_children(@trail_end(node, date), date)

  @trail_step(node, date)
  if @place(node, date) is :under(parent) { @trail_end_is_parent(parent, date) }
}

// If only one node has moved, and it was under nothing, a trail that ended elsewhere is in no loop.
proof fn Chart.trail_leads_up(
  self,
  after: Chart<Id, Time>,
  moved: Id,
  start: Id,
  nodes: [Id],
  date: Time,
) {
  require @has_no_loops(date), after.has_no_way_up(nodes, date)
  require every other: Id {
    other == moved or after.place(other, date) == @place(other, date)
  }

  require @place(moved, date) == :absent, @trail_end(start, date) != moved
  decreases @trail(start, date).size
  claim not nodes.has(start)

  @trail_step(start, date)
  if @place(start, date) is :under(parent) { @trail_leads_up(after, moved, parent, nodes, date) }
}

// Taking a node out makes no loop, and nor does putting an absent one under a node whose trail ends
// elsewhere.
internal proof fn Chart.edit_keeps_loop_free(
  self,
  after: Chart<Id, Time>,
  node: Id,
  period: Period<Time>,
  place: Place<Id>,
) {
  require @is_loop_free(), after.is_edit_of(self, node, period, place)
  require every date: Time {
    if period.has(date) and place is :under(parent) {
      @place(node, date) == :absent and @trail_end(parent, date) != node
    }
  }

  claim after.is_loop_free()

  prove every date: Time { after.has_no_loops(date) } by {
    prove every nodes: List<Id> { not after.has_no_way_up(nodes, date) } by {
      if after.has_no_way_up(nodes, date) {
        // There was no loop before, so this one runs through the node that was written.
        prove nodes.has(node) and period.has(date)
        if place is :under(parent) { @trail_leads_up(after, node, parent, nodes, date) }
      }
    }
  }
}

// On this date the source is gone, its children are under the new parent, and nothing else has
// changed.
internal spec fn Chart.is_folded(
  self,
  before: Chart<Id, Time>,
  source: Id,
  new_parent: Id,
  date: Time,
) -> Bool {
  every node: Id {
    @place(node, date)
      == if node == source {
        :absent
      } else if before.place(node, date) == :under(source) {
        :under(new_parent)
      } else {
        before.place(node, date)
      }
  }
}

// A chain that didn't pass through the source still leads to a root. Once the new parent's is known
// to, so does every other.
proof fn Chart.fold_leads_up(
  self,
  after: Chart<Id, Time>,
  source: Id,
  new_parent: Id,
  start: Id,
  nodes: [Id],
  date: Time,
) {
  require @is_forest(),
    after.is_folded(self, source, new_parent, date),
    after.has_no_way_up(nodes, date)
  require not @is_below(start, source, date) or not nodes.has(new_parent)
  decreases @chain(start, date).size
  claim not nodes.has(start)

  @chain_step(start, date)
  if @place(start, date) is :under(parent) {
    @fold_leads_up(after, source, new_parent, parent, nodes, date)
  }
}

internal proof fn Chart.merge_keeps_date(
  self,
  after: Chart<Id, Time>,
  source: Id,
  new_parent: Id,
  date: Time,
) {
  require @is_forest(), after.is_folded(self, source, new_parent, date)
  require new_parent != source, not @is_below(new_parent, source, date)
  require @place(new_parent, date) != :absent or @can_put(source, :absent, date)
  claim after.has_no_orphans(date)
  claim after.has_no_loops(date)

  prove every nodes: List<Id> { not after.has_no_way_up(nodes, date) } by {
    if after.has_no_way_up(nodes, date) {
      // The new parent is in no loop.
      @fold_leads_up(after, source, new_parent, new_parent, nodes, date)

      // So no other node is.
      @fold_leads_up(after, source, new_parent, nodes[0], nodes, date)
    }
  }
}

// A trail ends where it did if no node has moved, or only the one that it would have had to end at.
internal proof fn Chart.trail_end_stays(
  self,
  after: Chart<Id, Time>,
  moved: Id,
  start: Id,
  date: Time,
) {
  require @has_no_loops(date), after.has_no_loops(date)
  require every other: Id {
    other == moved or after.place(other, date) == @place(other, date)
  }

  require after.place(moved, date) == @place(moved, date)
    or (@place(moved, date) == :absent and @trail_end(start, date) != moved)
  decreases @trail(start, date).size
  claim after.trail_end(start, date) == @trail_end(start, date)

  @trail_step(start, date)
  if @place(start, date) is :under(parent) { @trail_end_stays(after, moved, parent, date) }
}
