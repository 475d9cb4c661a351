// Merges one node into another. Like the other changes, it checks its whole period before it writes
// anything.

part of hierarchy

// Folds the source into the target, from a date until the source's next life or merge, if it has
// one. In that period the source isn't alive, and whatever was directly under it is under the
// target's successor instead.
pub fn Hierarchy.merge(edit self, source: Id, target: Id, date: Time) fails Refusal<Id, Time> {
  spec span = (old self).merge_period(source, date)
  claim if succeeds { @is_merge_of(old self, source, target, span) }
  claim if succeeds { @has_successors_after_merge(old self, source, target, span) }
  claim if fails { identical(self, old self) }
  claim succeeds == (old self).can_merge(source, target, span)
  claim if fails refused { @is_true_merge_refusal(refused, source, target, span) }

  period = @merge_period(source, date)
  if not @is_alive(source, date) { @refuse_if(:absent(source), period, :not_alive(source)) }
  if source == target {
    fail Refusal { reason: :merge_cycle(source, target), period }
  }

  if not @is_alive(target, date) { @refuse_if(:absent(target), period, :not_alive(target)) }
  if @first_orphan(source, target, period) is some(orphaned) { fail orphaned }

  prove every day: Time {
    if period.has(day) {
      @leads_back(source, target, day) == @holds(:ends_within(target, source), day)
    }
  } by {
    @only_end_leads_back(source, target, day)
  }

  @refuse_if(:ends_within(target, source), period, :merge_cycle(source, target))
  @hand_over(source, target, period)
}

// The period of a merge on this date. If the source isn't alive then, it has no end, so that the
// refusal can last until the source next is.
fn Hierarchy.merge_period(self, source: Id, date: Time) -> Period<Time> {
  claim result.start == date
  claim if @is_alive(source, date) {
    every later: Time {
      if date <= later and not is_past_end(later, result.end) {
        result.has(later) == not @has_resumed(source, date, later)
      }
    }
  } else {
    result.end is none
  }

  onward = Period.since(date)
  if not @is_alive(source, date) { return onward }
  gap = @first_period_when(:absent(source), onward) else return onward
  next_merge = @first_period_when(:merged(source), gap)
  Period { start: date, end: earlier_end(next_merge?.start, gap.end) }
}
