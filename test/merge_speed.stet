// Checks that 10,000 merges in a company of 100,000 nodes are made, saved and loaded in good time.

import hierarchy { Period }
import ./support/harness { Org, Stopwatch, member, report, team }

const node_count = 100_000
const merge_count = 10_000

// Each shape takes well under a second, so this leaves room for a busy machine.
const time_limit = 5s

// In a series, each team is merged into the next. Those teams are empty, since every member would
// otherwise need a link to each later team.
type Shape = in_pairs | all_into_one | in_series_on_one_date | in_series | in_series_backdated

// There are two teams for each merge, in divisions of 100, and the other nodes are their members.
fn company(shape: Shape) -> Org {
  var org = Org.new()
  always = Period.since(0)
  org.add("company", none, always)
  for number in 0..2 * merge_count {
    if number % 100 == 0 { org.add("division {number / 100}", "company", always) }
    org.add(team(number), "division {number / 100}", always)
  }

  first_staffed = if shape is :in_pairs | :all_into_one { 0 } else { merge_count }
  for turn in 0..node_count - 2 * merge_count {
    number = first_staffed + turn % merge_count
    org.add(member(number, turn / merge_count), team(number), always)
  }

  org
}

fn problem_of(shape: Shape) -> Text? {
  var org = company(shape)
  watch = Stopwatch.new()
  for number in 0..merge_count {
    (source, target, date) = match shape {
      :in_pairs => (number, merge_count + number, 1 + number % 365)
      :all_into_one => (number, merge_count, 1 + number % 365)
      :in_series_on_one_date => (number, number + 1, 1)
      :in_series => (number, number + 1, 1 + number)
      :in_series_backdated => (merge_count - number - 1, merge_count - number, merge_count - number)
    }

    org.merge(team(source), team(target), date)
  }

  loaded = Org.from_links(org.links().reversed(), org.merges().reversed())
  if loaded.successor(team(0), merge_count) != team(merge_count) { panic("a merge was lost") }
  watch.problem(time_limit)
}

fn main() -> u8 { report(Shape.all, problem_of) }
