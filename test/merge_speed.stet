// Checks that 10,000 merges in a company of 100,000 nodes are made, saved and loaded in good time.

import hierarchy { Hierarchy, Period }

type Org = Hierarchy<Text, Int>

const node_count = 100_000
const merge_count = 10_000

// Each shape takes well under a second, so this leaves room for a busy machine.
const time_limit = 5s

// In a row, each team is merged into the next. Those teams are empty, since every member would
// otherwise need a link to each later team.
type Shape = in_pairs | all_into_one | in_a_row_on_one_date | in_a_row | in_a_row_backdated

fn team(number: Int) -> Text { "team {number}" }

// There are two teams for each merge, in divisions of 100, and the other nodes are their members.
fn company(shape: Shape) -> Org {
  var org = Org.new()
  always = Period.since(0)
  org.add("company", none, always)
  for number in 0..2 * merge_count {
    if number % 100 == 0 { org.add("division {number / 100}", "company", always) }
    org.add(team(number), "division {number / 100}", always)
  }

  first_staffed = if shape is :in_pairs | :all_into_one { 0 } else { merge_count }
  for member in 0..node_count - 2 * merge_count {
    org.add("member {member}", team(first_staffed + member % merge_count), always)
  }

  org
}

fn time_to_merge(shape: Shape) -> Duration {
  var org = company(shape)
  start = Clock.monotonic()
  for number in 0..merge_count {
    (source, target, date) = match shape {
      :in_pairs => (number, merge_count + number, 1 + number % 365)
      :all_into_one => (number, merge_count, 1 + number % 365)
      :in_a_row_on_one_date => (number, number + 1, 1)
      :in_a_row => (number, number + 1, 1 + number)
      :in_a_row_backdated => (merge_count - number - 1, merge_count - number, merge_count - number)
    }

    org.merge(team(source), team(target), date)
  }

  loaded = Org.from_links(org.links().reversed(), org.merges().reversed())
  if loaded.successor(team(0), merge_count) != team(merge_count) { panic("a merge was lost") }
  Clock.monotonic() - start
}

fn main() -> u8 {
  var code: u8 = 0
  for shape in Shape.all {
    elapsed = time_to_merge(shape)
    if elapsed > time_limit {
      Console.print("{shape}: {elapsed}")
      code = 1
    }
  }

  code
}
