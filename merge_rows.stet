// Merges as plain rows, for a caller to save and load along with the links.

part of hierarchy

// The source isn't alive for this period, and is merged into the target.
pub data Merge<Id: Key + Copy + Owned, Time: Ordered + Copy + Owned> {
  source: Id,
  target: Id,
  period: Period<Time>,
}

// Every merge, with those of one source together and in order. Two of them only touch if their
// targets differ.
pub fn Hierarchy.merges(self) -> List<Merge<Id, Time>> {
  claim is_chart_of(@merged, as_links(result))
  claim never_overlap(as_links(result))

  links = chart_links(@merged)
  merges = links.map(link => Merge {
    source: link.node,
    target: link.parent else panic("the chart of merges has no roots"),
    period: link.period,
  })

  prove as_links(merges) == links
  merges
}

// Adds saved merges to a loaded chart, whose links already have the children where they went.
fn Hierarchy.with_merges(
  take chart: Chart<Id, Time>,
  merges: [Merge<Id, Time>],
) -> Hierarchy<Id, Time> fails Refusal<Id, Time> {
  proved require chart.is_forest()
  claim if succeeds { identical(result.chart, old chart) }
  claim if succeeds {
    is_chart_of(result.merged, as_links(merges)) and never_overlap(as_links(merges))
  }

  claim if fails refused {
    every date: Time {
      if refused.period.has(date) {
        have_merge_fault(as_links(merges), refused.reason, date)
          and if refused.reason is :already_alive(source) {
            (old chart).place(source, date) != :absent
          }
      }
    }
  }

  spec loaded = chart
  var merged = Chart<Id, Time>.new()
  for merge in merges { merged.enroll(merge.source) }

  var built = Hierarchy { chart, merged }
  rows = merges.map(merge => Link<Id, Time> {
    node: merge.source,
    parent: merge.target,
    period: merge.period,
  })

  prove rows == as_links(merges)
  order = oldest_first(rows)
  for at, position in order {
    invariant identical(built.chart, loaded)
    invariant has_rows_of(built.merged, rows, order[..at])
      and never_overlap_among(rows, order[..at])

    merge = merges[position]
    proof built.second_merge_is_fault(rows, order[..at], position)
    proof built.circle_follows_rows(rows, order[..at], merge.target, merge.source)
    built.restore(merge)
  }

  proof has_all_rows(built.merged, rows, order[..order.size])
  built
}

fn Hierarchy.restore(edit self, merge: Merge<Id, Time>) fails Refusal<Id, Time> {
  claim identical(@chart, old @chart)
  claim if succeeds {
    @merged.is_edit_of(old @merged, merge.source, merge.period, :under(merge.target))
  }

  claim if succeeds {
    every date: Time {
      if merge.period.has(date) { (old @merged).place(merge.source, date) == :absent }
    }
  }

  claim if fails refused {
    every date: Time {
      if refused.period.has(date) { (old self).clashes_with(merge, refused.reason, date) }
    }
  }

  Merge { source, target, period } = merge
  @refuse_if(:alive(source), period, :already_alive(source))
  @refuse_if(:merged(source), period, :already_merged(source))
  @refuse_if(:ends_within(target, source), period, :merge_cycle(source, target))
  spec before = @merged
  @merged.write(source, period, :under(target))
  proof before.edit_keeps_loop_free(@merged, source, period, :under(target))
}
