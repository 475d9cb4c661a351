// Builds a hierarchy from saved links and merges, which may be in any order, or wrong.

part of hierarchy

// Builds a hierarchy from links and merges, each in any order. It fails if two of them overlap
// for one node, or if on any date the links would leave a loop or an orphan, or the merges a
// circle.
pub fn Hierarchy.from_links(
  links: [Link<Id, Time>],
  merges: [Merge<Id, Time>] = [],
) -> Hierarchy<Id, Time> fails Refusal<Id, Time> {
  claim if succeeds { result.is_saved_as(links, merges) }
  claim if fails refused {
    is_true_of_links(refused, links) or is_true_of_merges(refused, links, as_links(merges))
  }

  claim every saved: Hierarchy<Id, Time> {
    if saved.is_saved_as(links, merges) { succeeds }
  } by {
    saved.merges_are_not_refused(links, as_links(merges))
  }

  Hierarchy.with_merges(load_chart(links), merges)
}

fn load_chart<Id: Key + Copy + Owned, Time: Ordered + Copy + Owned>(
  links: [Link<Id, Time>],
) -> Chart<Id, Time> fails Refusal<Id, Time> {
  claim if succeeds {
    result.is_forest() and is_chart_of(result, links) and never_overlap(links)
  }

  claim if fails refused { is_true_of_links(refused, links) }
  claim every saved: Chart<Id, Time> {
    if saved.is_forest() and is_chart_of(saved, links) and never_overlap(links) { succeeds }
  } by {
    forest_is_not_refused(saved, links)
  }

  // Taking the oldest first means that no link has to be checked against later moves, or put in
  // front of them.
  order = oldest_first(links)

  // Every node starts as a root, so that a child's link can come before its parent's. Any part of
  // a forest is a forest, so then a move is only refused if the links as a whole are wrong.
  var built = Hierarchy.as_roots(links, order)
  for at, position in order {
    invariant every i, other in links {
      every date: Time {
        if other.period.has(date) {
          built.place(other.node, date)
            == if order[..at].has(i) { place_under(other.parent) } else { :root }
        }
      }
    }

    invariant built.is_part_of(links) and built.has_no_merges()

    link = links[position]
    parent = link.parent else continue
    prove every date: Time {
      if built.is_alive(parent, date)
          and (parent == link.node or built.chart.is_below(parent, link.node, date)) {
        lead_up(links, parent, link.node, date)
      }
    } by {
      built.chain_follows_links(links, parent, link.node, date)
    }

    // The merges are loaded later, so this refuses a parent that isn't alive, even if it's merged.
    proof built.stands_for_itself(parent)
    built.move_during(link.node, link.parent, link.period)
  }

  built.chart
}

// The links' positions, in the order of their starts.
fn oldest_first<Id: Key + Copy + Owned, Time: Ordered + Copy + Owned>(
  links: [Link<Id, Time>],
) -> List<Int> {
  claim is_reordering(result, links.size)

  var order = List.filled_by(links.size, position => position)
  order.sort_by(position => links[position].period.start)
  order
}

// Gives each node its lifetime, and no parent. The links are taken in the given order, but the
// nodes are ranked by their first links in the list.
fn Hierarchy.as_roots(links: [Link<Id, Time>], order: [Int]) -> Hierarchy<Id, Time>
    fails Refusal<Id, Time> {
  proved require is_reordering(order, links.size)
  claim if succeeds {
    result.has_only_roots(links) and result.has_no_merges() and never_overlap(links)
  }

  claim if fails refused { is_true_of_links(refused, links) }

  var chart = Chart<Id, Time>.new()
  for link in links { chart.enroll(link.node) }

  var built = Hierarchy { chart, merged: Chart.new() }
  for at, position in order {
    invariant built.has_roots_of(links, order[..at]) and never_overlap_among(links, order[..at])

    link = links[position]
    proof built.second_life_is_fault(links, order[..at], position)
    built.add(link.node, none, link.period)
  }

  proof built.has_taken_all(links, order[..order.size])
  built
}

// Adds saved merges to a loaded chart, whose links already have the children where they went.
fn Hierarchy.with_merges(
  take chart: Chart<Id, Time>,
  merges: [Merge<Id, Time>],
) -> Hierarchy<Id, Time> fails Refusal<Id, Time> {
  proved require chart.is_forest()
  claim if succeeds { identical(result.chart, old chart) }
  claim if succeeds {
    is_chart_of(result.merged, as_links(merges)) and never_overlap(as_links(merges))
  }

  claim if fails refused {
    every date: Time {
      if refused.period.has(date) {
        have_merge_fault(as_links(merges), refused.reason, date)
          and if refused.reason is :already_alive(source) {
            (old chart).place(source, date) != :absent
          }
      }
    }
  }

  spec loaded = chart
  var merged = Chart<Id, Time>.new()
  for merge in merges { merged.enroll(merge.source) }

  var built = Hierarchy { chart, merged }
  rows = merges.map(merge => Link<Id, Time> {
    node: merge.source,
    parent: merge.target,
    period: merge.period,
  })

  prove rows == as_links(merges)
  order = oldest_first(rows)
  for at, position in order {
    invariant identical(built.chart, loaded)
    invariant has_rows_of(built.merged, rows, order[..at])
      and never_overlap_among(rows, order[..at])

    merge = merges[position]
    proof built.second_merge_is_fault(rows, order[..at], position)
    proof built.circle_follows_rows(rows, order[..at], merge.target, merge.source)
    built.restore(merge)
  }

  proof has_all_rows(built.merged, rows, order[..order.size])
  built
}

fn Hierarchy.restore(edit self, merge: Merge<Id, Time>) fails Refusal<Id, Time> {
  claim identical(@chart, old @chart)
  claim if succeeds {
    @merged.is_edit_of(old @merged, merge.source, merge.period, :under(merge.target))
  }

  claim if succeeds {
    every date: Time {
      if merge.period.has(date) { (old @merged).place(merge.source, date) == :absent }
    }
  }

  claim if fails refused {
    every date: Time {
      if refused.period.has(date) { (old self).clashes_with(merge, refused.reason, date) }
    }
  }

  Merge { source, target, period } = merge
  @refuse_if(:alive(source), period, :already_alive(source))
  @refuse_if(:merged(source), period, :already_merged(source))
  @refuse_if(:ends_within(target, source), period, :merge_cycle(source, target))
  spec before = @merged
  @merged.write(source, period, :under(target))
  proof before.edit_keeps_loop_free(@merged, source, period, :under(target))
}
