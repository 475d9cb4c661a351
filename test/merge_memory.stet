// Checks that memory goes by the links that a hierarchy has, and not by those that it once had.

import hierarchy { Hierarchy, Period }
import unix { Process }

type Org = Hierarchy<Text, Int>

const team_count = 2000
const team_size = 8
const memory_limit = 100_000_000

fn team(number: Int) -> Text { "team {number}" }

fn merge_in_a_row() {
  var org = Org.new()
  for number in 0..team_count {
    org.add(team(number), none, Period.since(0))
    for member in 0..team_size {
      org.add("member {number}.{member}", team(number), Period.since(0))
    }
  }

  for number in 1..team_count { org.merge(team(number - 1), team(number), 1) }
  if org.children(team(team_count - 1), 1).size != team_count * team_size {
    panic("a member was lost")
  }
}

fn main() -> u8 {
  merge_in_a_row()
  :ok(_, _, peak) = Process.resource_usage() else panic("the memory can't be measured")
  if peak < memory_limit { return 0 }
  Console.print("the merges used {peak} bytes")
  1
}
