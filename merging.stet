// Merges one node into another. Like the other changes, it checks its whole period before it writes
// anything.

part of hierarchy

// Folds the source into the target, from a date until the source's next life or merge, if it has
// one. In that period the source isn't alive, and whatever was directly under it is under the
// target's successor instead.
pub fn Hierarchy.merge(edit self, source: Id, target: Id, date: Time) fails Refusal<Id, Time> {
  spec span = (old self).merge_period(source, date)
  claim if succeeds { @is_merge_of(old self, source, target, span) }
  claim if succeeds { @has_successors_after_merge(old self, source, target, span) }
  claim if fails { identical(self, old self) }
  claim succeeds == (old self).can_merge(source, target, span)
  claim if fails refused { @is_true_merge_refusal(refused, source, target, span) }

  period = @merge_period(source, date)
  if not @is_alive(source, date) { @refuse_if(:absent(source), period, :not_alive(source)) }
  if source == target {
    fail Refusal { reason: :merge_cycle(source, target), period }
  }

  if not @is_alive(target, date) { @refuse_if(:absent(target), period, :not_alive(target)) }
  if @first_orphan(source, target, period) is some(orphaned) { fail orphaned }

  prove every day: Time {
    if period.has(day) {
      @leads_back(source, target, day) == @holds(:ends_within(target, source), day)
    }
  } by {
    @only_top_leads_back(source, target, day)
  }

  @refuse_if(:ends_within(target, source), period, :merge_cycle(source, target))
  @hand_over(source, target, period)
}

// Writes a merge that's been checked.
fn Hierarchy.hand_over(edit self, source: Id, target: Id, period: Period<Time>) {
  proved require every date: Time {
    if period.has(date) { @can_hand_over(source, target, date) }
  }

  claim @is_merge_of(old self, source, target, period)
  claim @has_successors_after_merge(old self, source, target, period)

  spec before = self
  links = @handovers(source, target, period)
  write_links(edit @chart, links)
  spec handed = @chart
  @chart.write(source, period, :absent)
  @merged.write(source, period, :under(target))
  proof before.writes_fold_source(links, handed, @chart, source, target, period)
  proof before.fold_keeps_forest(@chart, source, target, period)
  proof before.merged.edit_keeps_loop_free(@merged, source, period, :under(target))
  proof before.fold_is_merge(self, source, target, period)
}

// Each link is written over those before it.
fn write_links<Id: Key + Copy + Owned, Time: Ordered + Copy + Owned>(
  edit chart: Chart<Id, Time>,
  links: [Link<Id, Time>],
) {
  claim has_written(chart, old chart, links)

  for link in links {
    chart.write(link.node, link.period, place_under(link.parent))
  }
}

// The period of a merge on this date. If the source isn't alive then, it has no end, so that the
// refusal can last until the source next is.
fn Hierarchy.merge_period(self, source: Id, date: Time) -> Period<Time> {
  claim result.start == date
  claim if @is_alive(source, date) {
    every later: Time {
      if date <= later and not is_past_end(later, result.end) {
        result.has(later) == not @has_resumed(source, date, later)
      }
    }
  } else {
    result.end is none
  }

  onward = Period.since(date)
  if not @is_alive(source, date) { return onward }
  gap = @first_period_when(:absent(source), onward) else return onward
  next_merge = @first_period_when(:merged(source), gap)
  Period { start: date, end: earlier_end(next_merge?.start, gap.end) }
}

// The links that put the source's children under the node that the target's merges end at.
fn Hierarchy.handovers(self, source: Id, target: Id, within: Period<Time>) -> List<Link<Id, Time>> {
  claim every link in result { @is_handover(link, source, target, within) }
  claim every child: Id {
    every date: Time {
      if within.has(date) and @place(child, date) == :under(source) {
        is_listed(result, child, date)
      }
    }
  }

  var found = List<Link<Id, Time>>()
  possible = @chart.possible_children(source, within.start, within.end)
  for child in possible {
    invariant every link in found { @is_handover(link, source, target, within) }
    invariant every done: Id {
      every date: Time {
        if possible.has(done)
            and not _rest.has(done)
            and within.has(date)
            and @place(done, date) == :under(source) {
          is_listed(found, done, date)
        }
      }
    }

    found.append(@handovers_of(child, source, target, within))
  }

  found
}

fn Hierarchy.handovers_of(
  self,
  child: Id,
  source: Id,
  target: Id,
  within: Period<Time>,
) -> List<Link<Id, Time>> {
  claim every link in result { @is_handover(link, source, target, within) }
  claim every date: Time {
    if within.has(date) and @place(child, date) == :under(source) { is_listed(result, child, date) }
  }

  known = @chart.histories.get(child) else return []
  var found = List<Link<Id, Time>>(), date = within.start, hops = List<Hop<Id, Time>>()
  loop {
    invariant within.has(date) and @leads_through(target, hops, date)
    invariant every link in found { @is_handover(link, source, target, within) }
    invariant every past: Time {
      if within.start <= past < date and @place(child, past) == :under(source) {
        is_listed(found, child, past)
      }
    }

    var end = earlier_end(known.next_change(date), within.end)
    if known.step_on(date)?.place is some(:under(parent)) and parent == source {
      (heir, until) = @follow_merges(target, date, edit hops)
      end = earlier_end(end, until)
      found.push(Link { node: child, parent: heir, period: Period { start: date, end } })
    }

    next = end else return found
    if not within.has(next) { return found }
    date = next
  }
}
