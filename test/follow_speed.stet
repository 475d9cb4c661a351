// Checks that adds and moves under merged parents are made in good time, however many there are and
// however many merges each one follows.

import hierarchy { Period }
import ./support/harness { Org, Stopwatch, report, team }

// Each shape takes well under a second, so this leaves room for a busy machine.
const time_limit = 5s

// In each series, a team is merged into the next a day after the one before it. Every hire is added
// under the first team of one series, and then moved to that of the next.
table Shape   | series: Int | merges: Int | hires: Int {
  many_hires  | 10_000      | 1           | 100_000
  long_series | 2           | 1000        | 1
}

// The team at a position in a series.
fn Shape.team(self, series: Int, position: Int) -> Text { team(series * (@merges + 1) + position) }

fn company(shape: Shape) -> Org {
  var org = Org.new()
  for series in 0..shape.series {
    for number in 0..=shape.merges { org.add(shape.team(series, number), none, Period.since(0)) }
    for number in 0..shape.merges {
      org.merge(shape.team(series, number), shape.team(series, number + 1), 2 + number)
    }
  }

  org
}

fn problem_of(shape: Shape) -> Text? {
  var org = company(shape)
  watch = Stopwatch.new()
  for number in 0..shape.hires {
    hire = "hire {number}"
    org.add(hire, shape.team(number % shape.series, 0), Period.since(0))
    org.move_during(hire, shape.team((number + 1) % shape.series, 0), Period.since(1))
    if org.links_of(hire).size != shape.merges + 2 { panic("a merge wasn't followed") }
  }

  watch.problem(time_limit)
}

fn main() -> u8 { report(Shape.all, problem_of) }
