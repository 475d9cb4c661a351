// Checks that memory goes by the links that a hierarchy has, and not by those that it once had.

import hierarchy { Period }
import unix { Process }
import ./support/harness { Org, member, report, team }

const team_count = 2000
const team_size = 8
const memory_limit = 100_000_000

// In each, everyone passes through a series of teams on one date, and only the last link is kept.
type Shape = merged | moved

fn pass_along(shape: Shape) {
  var org = Org.new(), members = List<Text>()
  for number in 0..team_count {
    org.add(team(number), none, Period.since(0))
    for seat in 0..team_size {
      org.add(member(number, seat), team(number), Period.since(0))
      members.push(member(number, seat))
    }
  }

  for number in 1..team_count {
    match shape {
      :merged => org.merge(team(number - 1), team(number), 1)
      :moved => {
        for mover in members[..team_count] { org.move(mover, team(number), 1) }
      }
    }
  }

  arrived = org.children(team(team_count - 1), 1).size
  expected = if shape == :merged { members.size } else { team_count + team_size }
  if arrived != expected { panic("a member was lost") }
}

// The peak is the whole process's, so once a shape is over the limit, the later ones are too.
fn problem_of(shape: Shape) -> Text? {
  pass_along(shape)
  :ok(_, _, peak) = Process.resource_usage() else panic("the memory can't be measured")
  if peak >= memory_limit { "the peak so far is {peak} bytes" } else { none }
}

fn main() -> u8 { report(Shape.all, problem_of) }
