// Checks that adds and moves under merged parents are made in good time, however many there are and
// however many merges each one follows.

import hierarchy { Hierarchy, Period }

type Org = Hierarchy<Text, Int>

// Each shape takes well under a second, so this leaves room for a busy machine.
const time_limit = 5s

// The teams are in rows, and each is merged into the next a day after the one before it. Every hire
// is added under the first team of one row, and then moved to that of the next.
table Shape  | rows: Int | merges: Int | hires: Int {
  many_hires | 10_000    | 1           | 100_000
  long_rows  | 2         | 1000        | 1
}

fn team(row: Int, number: Int) -> Text { "team {row}.{number}" }

fn company(shape: Shape) -> Org {
  var org = Org.new()
  for row in 0..shape.rows {
    for number in 0..=shape.merges { org.add(team(row, number), none, Period.since(0)) }
    for number in 0..shape.merges {
      org.merge(team(row, number), team(row, number + 1), 2 + number)
    }
  }

  org
}

fn time_to_hire(shape: Shape) -> Duration {
  var org = company(shape)
  start = Clock.monotonic()
  for number in 0..shape.hires {
    hire = "hire {number}"
    org.add(hire, team(number % shape.rows, 0), Period.since(0))
    org.move_during(hire, team((number + 1) % shape.rows, 0), Period.since(1))
    if org.links_of(hire).size != shape.merges + 2 { panic("a merge wasn't followed") }
  }

  Clock.monotonic() - start
}

fn main() -> u8 {
  var code: u8 = 0
  for shape in Shape.all {
    elapsed = time_to_hire(shape)
    if elapsed > time_limit {
      Console.print("{shape}: {elapsed}")
      code = 1
    }
  }

  code
}
