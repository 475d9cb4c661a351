// Builds a hierarchy from saved links and merges, which may be in any order, or wrong. It enters
// each node's lives, then moves the nodes under their parents, and last enters the merges.

part of hierarchy

// What a list of links is entered as: lives with no parent, or merges of each node into its parent.
type Stage = lives | merges

// Builds a hierarchy from links and merges, each in any order. It fails if two of them overlap
// for one node, or if on any date the links would leave a loop or an orphan, or the merges a
// circle.
pub fn Hierarchy.from_links(
  links: [Link<Id, Time>],
  merges: [Merge<Id, Time>] = [],
) -> Hierarchy<Id, Time> fails Refusal<Id, Time> {
  claim if succeeds { result.is_saved_as(links, merges) }
  claim if fails refused {
    is_true_of_links(refused, links) or is_true_of_merges(refused, links, as_links(merges))
  }

  claim every saved: Hierarchy<Id, Time> {
    if saved.is_saved_as(links, merges) { succeeds }
  } by {
    saved.merges_are_not_refused(links, as_links(merges))
  }

  var built = load_links(links)

  // The links already have the children where the merges sent them.
  merge_links = merges.map(merge => Link<Id, Time> {
    node: merge.source,
    parent: merge.target,
    period: merge.period,
  })

  prove merge_links == as_links(merges)
  built.enter_all(:merges, merge_links, oldest_first(merge_links))
  built
}

fn load_links<Id: Key + Copy + Owned, Time: Ordered + Copy + Owned>(
  links: [Link<Id, Time>],
) -> Hierarchy<Id, Time> fails Refusal<Id, Time> {
  claim if succeeds {
    is_chart_of(result.chart, links) and result.has_no_merges() and never_overlap(links)
  }

  claim if fails refused { is_true_of_links(refused, links) }
  claim every saved: Chart<Id, Time> {
    if saved.is_forest() and is_chart_of(saved, links) and never_overlap(links) { succeeds }
  } by {
    forest_is_not_refused(saved, links)
  }

  order = oldest_first(links)

  // Every node starts as a root, so that a child's link can come before its parent's. Any part of
  // a forest is a forest, so then a move is only refused if the links as a whole are wrong.
  var built = Hierarchy<Id, Time>.new()
  built.enter_all(:lives, links, order)
  for at, position in order {
    invariant every i, other in links {
      every date: Time {
        if other.period.has(date) {
          built.place(other.node, date)
            == if order[..at].has(i) { place_under(other.parent) } else { :root }
        }
      }
    }

    invariant built.is_part_of(links) and built.has_no_merges()

    link = links[position]
    parent = link.parent else continue
    prove every date: Time {
      if built.is_alive(parent, date)
          and (parent == link.node or built.chart.is_below(parent, link.node, date)) {
        lead_up(links, parent, link.node, date)
      }
    } by {
      built.chain_follows_links(links, parent, link.node, date)
    }

    // The merges are loaded later, so this refuses a parent that isn't alive, even if it's merged.
    proof built.stands_for_itself(parent)
    built.move_during(link.node, link.parent, link.period)
  }

  built
}

// The links' positions, in the order of their starts. Taken in this order, no link has to be
// checked against later moves, or put in front of them.
fn oldest_first<Id: Key + Copy + Owned, Time: Ordered + Copy + Owned>(
  links: [Link<Id, Time>],
) -> List<Int> {
  claim is_reordering(result, links.size)

  var order = List.filled_by(links.size, position => position)
  order.sort_by(position => links[position].period.start)
  order
}

// Fills the chart that's for this stage. The links are taken in the given order, but the nodes are
// ranked by their first links in the list.
fn Hierarchy.enter_all(edit self, stage: Stage, links: [Link<Id, Time>], order: [Int])
    fails Refusal<Id, Time> {
  proved require is_reordering(order, links.size) and @is_ready_for(stage, links)
  claim @keeps_other_chart(stage, old self)
  claim if succeeds { @has_entered_all(stage, links) and never_overlap(links) }
  claim if fails refused {
    every date: Time {
      if refused.period.has(date) { @has_fault_in(stage, links, refused.reason, date) }
    }
  }

  spec before = self
  var ranked = Chart<Id, Time>.new()
  for link in links { ranked.enroll(link.node) }
  match stage {
    :lives => @chart = ranked
    :merges => @merged = ranked
  }

  for at, position in order {
    invariant @keeps_other_chart(stage, before)
    invariant @has_entered(stage, links, order[..at]) and never_overlap_among(links, order[..at])

    link = links[position]
    target = if stage == :merges { link.parent } else { none }
    spec earlier = self
    proof @second_entry_is_fault(stage, links, order[..at], position)
    if target is some(into) {
      proof @circle_follows_links(links, order[..at], into, link.node)
    }

    @enter(link.node, target, link.period)
    proof earlier.entry_adds_link(self, stage, links, order, at)
  }

  proof @last_entry_completes(stage, links, order[..order.size])
}

// Enters a merge of a node into a target or, if there's none, a life as a root.
fn Hierarchy.enter(edit self, node: Id, target: Id?, period: Period<Time>) fails Refusal<Id, Time> {
  claim if succeeds {
    if target is some(into) {
      identical(@chart, old @chart)
        and @merged.is_edit_of(old @merged, node, period, :under(into))
        and every date: Time {
          if period.has(date) { (old @merged).place(node, date) == :absent }
        }
    } else {
      @chart.is_edit_of(old @chart, node, period, :root)
        and @merged.is_edit_of(old @merged, node, period, :absent)
        and (old self).is_absent_throughout(node, period)
    }
  }

  claim if fails { identical(self, old self) }
  claim if fails refused {
    every date: Time {
      if refused.period.has(date) {
        period.has(date) and @clashes_with(node, target, refused.reason, date)
      }
    }
  }

  @refuse_if(:alive(node), period, :already_alive(node))
  some(into) = target else return @write(node, period, :root)
  @refuse_if(:merged(node), period, :already_merged(node))
  @refuse_if(:ends_within(into, node), period, :merge_cycle(node, into))
  spec before = @merged
  @merged.write(node, period, :under(into))
  proof before.edit_keeps_loop_free(@merged, node, period, :under(into))
}
