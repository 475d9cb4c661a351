// Merges as plain rows, for a caller to save and load along with the links.

part of hierarchy

// The source isn't alive for this period, and is merged into the target.
pub data Merge<Id: Key + Copy + Owned, Time: Ordered + Copy + Owned> {
  source: Id,
  target: Id,
  period: Period<Time>,
}

// Every merge, with those of one source together and in order. Two of them only touch if their
// targets differ.
pub fn Hierarchy.merges(self) -> List<Merge<Id, Time>> {
  chart_links(@merged).map(link => Merge {
    source: link.node,
    target: link.parent else panic("the chart of merges has no roots"),
    period: link.period,
  })
}

// Adds saved merges to a loaded chart, whose links already have the children where they went.
fn Hierarchy.with_merges(
  take chart: Chart<Id, Time>,
  merges: [Merge<Id, Time>],
) -> Hierarchy<Id, Time> fails Refusal<Id, Time> {
  var merged = Chart<Id, Time>.new()
  for merge in merges { merged.enroll(merge.source) }

  var built = Hierarchy { chart, merged }
  for position in oldest_first(merges.map(merge => merge.link())) {
    built.restore(merges[position])
  }

  built
}

fn Hierarchy.restore(edit self, merge: Merge<Id, Time>) fails Refusal<Id, Time> {
  Merge { source, target, period } = merge
  @refuse_if(:alive(source), period, :already_alive(source))
  @refuse_if(:merged(source), period, :already_merged(source))
  @refuse_if(:ends_within(target, source), period, :merge_cycle(source, target))
  @merged.write(source, period, :under(target))
}

// The same row, as a link of the chart of merges.
fn Merge.link(self) -> Link<Id, Time> { Link { node: @source, parent: @target, period: @period } }
