// The checks that changes, merges and loads share, each of which looks at a whole period.

part of hierarchy

// Fails with this reason if the condition ever holds, and names the first stretch in which it does.
fn Hierarchy.refuse_if(
  self,
  condition: Condition<Id>,
  within: Period<Time>,
  take reason: Reason<Id>,
) fails Refusal<Id, Time> {
  claim succeeds == every date: Time { not (within.has(date) and @holds(condition, date)) }
  claim if fails refused {
    refused.reason == old reason and @is_first_period(refused.period, condition, within)
  }

  if @first_period_when(condition, within) is some(period) { fail Refusal { reason, period } }
}

// The earliest child that would be left without a parent if its own were removed for a period, or
// merged into a target.
fn Hierarchy.first_orphan(
  self,
  parent: Id,
  target: Id?,
  within: Period<Time>,
) -> Refusal<Id, Time>? {
  claim if result is some(refused) { @is_orphan_refusal(refused, parent, target, within) }
  claim @strands_none_until(result?.period.start, parent, target, within)

  // Most targets always have a successor, and then no child has to be looked at.
  at_risk = try @chart.index.time_as_parent(parent, within)
  if target is some(named) and @first_period_when(:no_successor(named), at_risk) is none {
    return none
  }

  var earliest: Refusal<Id, Time>? = none
  possible = @chart.index.possible_children(parent, within.start, within.end)
  for child in possible {
    invariant every done: Id {
      every date: Time {
        if possible.has(done)
            and not _rest.has(done)
            and within.has(date)
            and is_before_end(date, earliest?.period.start) {
          not @holds(:stranded(done, parent, target), date)
        }
      }
    }

    period = @first_period_when(:stranded(child, parent, target), within) else continue
    if is_before_end(period.start, earliest?.period.start) {
      earliest = Refusal { reason: :orphan(child, target else parent), period }
    }
  }

  earliest
}

// No child would be left without a parent in the part of the period that's before `end`. With no
// target to take them, that means that the parent has no children then.
spec fn Hierarchy.strands_none_until(
  self,
  end: Time?,
  parent: Id,
  target: Id?,
  period: Period<Time>,
) -> Bool {
  every child: Id {
    every date: Time {
      if period.has(date) and is_before_end(date, end) {
        not @holds(:stranded(child, parent, target), date)
      }
    }
  }
}

// The refusal names a child, and the whole of the first stretch in which it would have no parent.
spec fn Hierarchy.is_orphan_refusal(
  self,
  refused: Refusal<Id, Time>,
  parent: Id,
  target: Id?,
  period: Period<Time>,
) -> Bool {
  refused.reason is :orphan(child, named)
    and named == (target else parent)
    and @is_first_period(refused.period, :stranded(child, parent, target), period)
}
