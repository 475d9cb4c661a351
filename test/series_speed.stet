// Checks that a long series of merges takes about as long in any order of the same calls.

import hierarchy { Period }
import ./support/harness { Org, Stopwatch, member, report, team }

const team_count = 1000
const max_slowdown = 3

// Each team is merged into the next, a day after the one before it. Hires and transfers go to the
// first team. If the last team and the members have a day off, a merge has to look for orphans.
table Shape    | members: Int | hires: Int | transfers: Int | has_day_off: Bool {
  staffed      | 8            | 0          | 0              | false
  hiring       | 0            | 1000       | 0              | false
  transferring | 0            | 0          | 1000           | false
  resting      | 2            | 0          | 0              | true
}

type Call = merge(Int) | hire(Int) | transfer(Int)

fn company(shape: Shape) -> Org {
  var org = Org.new()
  day_off = Period.between(2 * team_count, 2 * team_count + 1)
  for number in 0..team_count {
    org.add(team(number), none, Period.since(0))
    for seat in 0..shape.members {
      org.add(member(number, seat), team(number), Period.since(0))
      if shape.has_day_off { org.remove(member(number, seat), day_off) }
    }
  }

  if shape.has_day_off { org.remove(team(team_count - 1), day_off) }

  // With a child each, their moves have to look for loops.
  for number in 0..shape.transfers {
    org.add("manager {number}", none, Period.since(0))
    org.add("assistant {number}", "manager {number}", Period.since(0))
  }

  org
}

// In this order, no call has to follow any merge.
fn easy_order(shape: Shape) -> List<Call> {
  List.filled_by(shape.hires, number => Call.hire(number))
    + List.filled_by(shape.transfers, number => Call.transfer(number))
    + List.filled_by(team_count - 1, number => Call.merge(number))
}

// This gives up once it's over the limit.
fn time_of(shape: Shape, calls: [Call], limit: Duration) -> Duration {
  var org = company(shape)
  watch = Stopwatch.new()
  for call in calls {
    match call {
      :merge(number) => org.merge(team(number), team(number + 1), number + 1)
      :hire(number) => org.add("hire {number}", team(0), Period.since(0))
      :transfer(number) => org.move("manager {number}", team(0), 0)
    }

    if watch.elapsed() > limit { return watch.elapsed() }
  }

  everyone = team_count * shape.members + shape.hires + shape.transfers
  if org.children(team(team_count - 1), team_count).size != everyone { panic("someone was lost") }
  watch.elapsed()
}

fn is_quick_in_reverse(shape: Shape) -> Bool {
  calls = easy_order(shape)
  limit = time_of(shape, calls, 10m) * max_slowdown
  time_of(shape, calls.reversed(), limit) <= limit
}

fn problem_of(shape: Shape) -> Text? {
  // One slow run may be the machine's fault, so it gets a second try.
  if is_quick_in_reverse(shape) or is_quick_in_reverse(shape) { return none }
  "over {max_slowdown} times slower in reverse"
}

fn main() -> u8 { report(Shape.all, problem_of) }
