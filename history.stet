// Where one node is at each time. Nothing here knows about other nodes.

import ./period { Period, is_before_end }

// Where a node is on some date: not alive, alive with no parent, or alive under a parent.
pub type Place<Id: Key + Copy + Owned> = absent | root | under(Id)

// The place of a node that has this parent, or none.
internal fn place_under<Id: Key + Copy + Owned>(parent: Id?) -> Place<Id> {
  claim (result == :root) == (parent is none)
  claim every node: Id { (result == :under(node)) == (parent == node) }

  if parent is some(above) { :under(above) } else { :root }
}

// A step lasts until the next one starts.
internal data Step<Id: Key + Copy + Owned, Time: Ordered + Copy + Owned> {
  start: Time,
  place: Place<Id>,
}

// A node is absent before its first step. Each step has a different place from the one before it.
internal type History<Id: Key + Copy + Owned, Time: Ordered + Copy + Owned> {
  // Roots and siblings are listed from the lowest rank to the highest.
  internal readonly rank: Int,
  steps: List<Step<Id, Time>>,
}
  claim every j in 0..@steps.size {
    every i in 0..j { @steps[i].start < @steps[j].start }
  }
  claim every i, step in @steps { step.place != last_place(@steps[..i]) }

internal fn History.new(rank: Int) -> History<Id, Time> { History { rank, steps: [] } }

internal fn History.place(self, date: Time) -> Place<Id> { last_place(@steps[..@started_by(date)]) }

// When the node is first alive, if it ever is.
internal fn History.start(self) -> Time? {
  claim every date: Time {
    if is_before_end(date, result) { @place(date) == :absent }
  }

  @steps.first()?.start
}

// The first time after `date` when the node's place changes, if it ever does.
internal fn History.next_change(self, date: Time) -> Time? {
  claim is_before_end(date, result)
  claim if result is some(next) { @place(next) != @place(date) }
  claim every later: Time {
    if date <= later and is_before_end(later, result) { @place(later) == @place(date) }
  }

  @steps.get(@started_by(date))?.start
}

// The step that's in force on a date, unless that's before the first.
internal fn History.step_on(self, date: Time) -> read Step<Id, Time>? {
  @steps[..@started_by(date)].last()
}

// The period, along with any time just before or after it when the node is in this place already.
internal fn History.joined(self, period: Period<Time>, place: Place<Id>) -> Period<Time> {
  claim every date: Time {
    if period.has(date) { result.has(date) } else if result.has(date) { @place(date) == place }
  }

  var start = period.start, end = period.end
  earlier = @steps[..@steps.partition_point(step => step.start < period.start)]
  if earlier.last() is some(step) and step.place == place { start = step.start }
  if period.end is some(date) and @place(date) == place { end = @next_change(date) }
  Period { start, end }
}

// Puts the node in a place for the whole of a period, whatever was there before.
internal fn History.set(edit self, period: Period<Time>, place: Place<Id>) {
  claim every date: Time {
    @place(date) == if period.has(date) { place } else { (old self).place(date) }
  }

  from = @steps.partition_point(step => step.start < period.start)
  var to = @steps.size, added = List<Step<Id, Time>>()
  if last_place(@steps[..from]) != place { added.push(Step { start: period.start, place }) }
  if period.end is some(end) {
    to = @started_by(end)
    resumed = @place(end)
    if resumed != place { added.push(Step { start: end, place: resumed }) }
  }

  @steps.replace_range(from, to, added)
}

// How many steps start on or before a date.
fn History.started_by(self, date: Time) -> Size {
  @steps.partition_point(step => step.start <= date)
}

fn last_place<Id: Key + Copy + Owned, Time: Ordered + Copy + Owned>(
  steps: [Step<Id, Time>],
) -> Place<Id> {
  steps.last()?.place else :absent
}
