// Writes the changes and merges that have passed their checks. Nothing here can be refused, so each
// caller has to prove that its write leaves a forest.

part of hierarchy

// Puts a node in one place for a period, and ends any merge of it then.
fn Hierarchy.write(edit self, node: Id, period: Period<Time>, place: Place<Id>) {
  proved require every date: Time {
    if period.has(date) { @chart.can_put(node, place, date) }
  }

  claim @chart.is_edit_of(old @chart, node, period, place)
  claim @merged.is_edit_of(old @merged, node, period, :absent)

  spec before = @chart
  spec merged_before = @merged
  @chart.write(node, period, place)
  if @merged.histories.has(node) { @merged.write(node, period, :absent) }
  proof before.edit_keeps_forest(@chart, node, period, place)
  proof merged_before.edit_keeps_loop_free(@merged, node, period, :absent)
}

// Writes an add or a move.
fn Hierarchy.write_under(edit self, node: Id, parent: Id?, period: Period<Time>) {
  proved require every date: Time {
    if period.has(date) { @chart.can_put(node, @place_under_end(parent, date), date) }
  }

  claim (old self).puts_under(@chart, node, parent, period)
  claim @merged.is_edit_of(old @merged, node, period, :absent)

  some(above) = parent else return @write(node, period, :root)
  proof @stands_for_itself(above)

  // Most parents are never merged, and nor is any during a load, so this saves them making a list.
  if not @merged.histories.has(above) { return @write(node, period, :under(above)) }

  // The parent's merges may lead through the node's own, so they're followed before that ends.
  spec before = self
  links = @links_under(node, above, source: none, period)
  write_links(edit @chart, links)
  if @merged.histories.has(node) { @merged.write(node, period, :absent) }
  proof before.writes_put_under(links, @chart, node, above, period)
  proof before.can_put_under_is_exact(node, parent, period)
  proof before.merged.edit_keeps_loop_free(@merged, node, period, :absent)
}

// Writes a merge.
fn Hierarchy.hand_over(edit self, source: Id, target: Id, period: Period<Time>) {
  proved require every date: Time {
    if period.has(date) { @can_hand_over(source, target, date) }
  }

  claim @is_merge_of(old self, source, target, period)
  claim @has_successors_after_merge(old self, source, target, period)

  spec before = self
  links = @handovers(source, target, period)
  write_links(edit @chart, links)
  spec handed = @chart
  @chart.write(source, period, :absent)
  @merged.write(source, period, :under(target))
  proof before.writes_fold_source(links, handed, @chart, source, target, period)
  proof before.fold_keeps_forest(@chart, source, target, period)
  proof before.merged.edit_keeps_loop_free(@merged, source, period, :under(target))
  proof before.fold_is_merge(self, source, target, period)
}

// Each link is written over those before it.
fn write_links<Id: Key + Copy + Owned, Time: Ordered + Copy + Owned>(
  edit chart: Chart<Id, Time>,
  links: [Link<Id, Time>],
) {
  claim has_written(chart, old chart, links)

  for link in links {
    chart.write(link.node, link.period, place_under(link.parent))
  }
}

// The links that put the source's children under the node that the target's merges end at.
fn Hierarchy.handovers(self, source: Id, target: Id, within: Period<Time>) -> List<Link<Id, Time>> {
  claim every link in result { @is_link_under(link, target, source, within) }
  claim every child: Id {
    every date: Time {
      if within.has(date) and @place(child, date) == :under(source) {
        is_listed(result, child, date)
      }
    }
  }

  var found = List<Link<Id, Time>>()
  possible = @chart.index.possible_children(source, within.start, within.end)
  for child in possible {
    invariant every link in found { @is_link_under(link, target, source, within) }
    invariant every done: Id {
      every date: Time {
        if possible.has(done)
            and not _rest.has(done)
            and within.has(date)
            and @place(done, date) == :under(source) {
          is_listed(found, done, date)
        }
      }
    }

    found.append(@links_under(child, target, source, within))
  }

  found
}

// The links that put a node under the end of a parent's merges, on each date of a period. If a
// source is given, they only cover the dates when the node is directly under that.
fn Hierarchy.links_under(
  self,
  node: Id,
  parent: Id,
  source: Id?,
  within: Period<Time>,
) -> List<Link<Id, Time>> {
  claim every link in result {
    link.node == node and @is_link_under(link, parent, source, within)
  }

  claim every date: Time {
    if @is_due(node, source, within, date) { is_listed(result, node, date) }
  }

  // Without a source, the node's own changes don't matter. Without `read`, this would be a copy.
  known: read History<Id, Time>? = if source is none { none } else { @chart.histories.get(node) }
  var found = List<Link<Id, Time>>(), date = within.start, hops = List<Hop<Id, Time>>()
  loop {
    invariant within.has(date) and @leads_through(parent, hops, date)
    invariant every link in found {
      link.node == node and @is_link_under(link, parent, source, within)
    }

    invariant every past: Time {
      if past < date and @is_due(node, source, within, past) { is_listed(found, node, past) }
    }

    var end = earlier_end(known?.next_change(date), within.end)
    if source is none or (known?.step_on(date)?.place is some(:under(above)) and above == source) {
      (last, until) = @follow_merges(parent, date, edit hops)
      end = earlier_end(end, until)
      found.push(Link { node, parent: last, period: Period { start: date, end } })
    }

    next = end else return found
    if not within.has(next) { return found }
    date = next
  }
}

// The date is in the period and, if there's a source, the node is directly under it then.
spec fn Hierarchy.is_due(self, node: Id, source: Id?, within: Period<Time>, date: Time) -> Bool {
  within.has(date) and if source is some(above) { @place(node, date) == :under(above) }
}

// The link takes its node to the end of the parent's merges, on dates when it's due to go there.
spec fn Hierarchy.is_link_under(
  self,
  link: Link<Id, Time>,
  parent: Id,
  source: Id?,
  within: Period<Time>,
) -> Bool {
  every date: Time {
    if link.period.has(date) {
      @is_due(link.node, source, within, date) and link.parent == @merged.trail_end(parent, date)
    }
  }
}
