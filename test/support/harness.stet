// What the scripts in test/ share: their hierarchy's type and names, timing, and reporting.

import hierarchy { Hierarchy }

pub type Org = Hierarchy<Text, Int>

pub fn team(number: Int) -> Text { "team {number}" }

pub fn member(team_number: Int, seat: Int) -> Text { "member {team_number}.{seat}" }

pub type Stopwatch { start: MonotonicTime }

pub fn Stopwatch.new() -> Stopwatch { Stopwatch { start: Clock.monotonic() } }

pub fn Stopwatch.elapsed(self) -> Duration { Clock.monotonic() - @start }

// What to report if more time has passed than the limit allows.
pub fn Stopwatch.problem(self, limit: Duration) -> Text? {
  elapsed = @elapsed()
  if elapsed > limit { "took {elapsed}, which is over {limit}" } else { none }
}

// Tries each shape, prints any problem that it had, and returns the script's exit code.
pub fn report<Shape: Shown, E>(shapes: [Shape], problem_of: fn(Shape) -> Text? fails E) -> u8
    fails E {
  var code: u8 = 0
  for shape in shapes {
    problem = problem_of(shape) else continue
    Console.print("{shape}: {problem}")
    code = 1
  }

  code
}
