// Merges one node into another. Like the other changes, it checks its whole period before it writes
// anything.

part of hierarchy

// Folds the source into the target, from a date until the source's next life or merge, if it has
// one. In that period the source isn't alive, and whatever was directly under it is under the
// target's successor instead.
pub fn Hierarchy.merge(edit self, source: Id, target: Id, date: Time) fails Refusal<Id, Time> {
  period = @merge_period(source, date)
  if source == target {
    fail Refusal { reason: :merge_cycle(source, target), period }
  }

  if not @is_alive(target, date) { @refuse_if(:absent(target), period, :not_alive(target)) }
  if @first_orphan(source, target, period) is some(orphaned) { fail orphaned }
  @refuse_if(:ends_within(target, source), period, :merge_cycle(source, target))

  links = @handovers(source, target, period)
  for link in links {
    @chart.write(link.node, link.period, place_under(link.parent))
  }

  @chart.write(source, period, :absent)
  @merged.write(source, period, :under(target))
}

// The period of a merge on this date. It fails if the source isn't alive then.
fn Hierarchy.merge_period(self, source: Id, date: Time) -> Period<Time> fails Refusal<Id, Time> {
  onward = Period.since(date)
  gap = @first_period_when(:absent(source), onward) else return onward
  if gap.has(date) { fail Refusal { reason: :not_alive(source), period: gap } }

  next_merge = @first_period_when(:merged(source), gap)
  Period { start: date, end: earlier_end(next_merge?.start, gap.end) }
}

// The links that put the source's children under the node that the target's merges end at.
fn Hierarchy.handovers(self, source: Id, target: Id, within: Period<Time>) -> List<Link<Id, Time>> {
  var found = List<Link<Id, Time>>()
  possible = @chart.possible_children.get(source) else return []
  for child in possible.nodes { found.append(@handovers_of(child, source, target, within)) }
  found
}

fn Hierarchy.handovers_of(
  self,
  child: Id,
  source: Id,
  target: Id,
  within: Period<Time>,
) -> List<Link<Id, Time>> {
  var found = List<Link<Id, Time>>(), date = within.start
  loop {
    var end = earlier_end(@next_change(child, date), within.end)
    if @is_child(child, source, date) {
      (heir, until) = @follow_merges(target, date)
      end = earlier_end(end, until)
      found.push(Link { node: child, parent: heir, period: Period { start: date, end } })
    }

    next = end else return found
    if not within.has(next) { return found }
    date = next
  }
}
