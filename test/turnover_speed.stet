// Checks that a parent's children are found in good time, however many it has had at other times,
// however those came and went, and whichever call needs them.

import hierarchy { Period }
import random
import ./support/harness { Org, Stopwatch, report }

const days = 3650
const parcels_a_day = 100

// Each shape takes a second or two, so this leaves room for a busy machine.
const time_limit = 15s

// In each, the depot has just that day's parcels on each day, and none at night.
type Shape =
  | oldest_first
  | newest_first
  | shuffled
  | loaded
  | closed_later
  | sent_on
  | sent_back_years_later

fn morning(day: Int) -> Int { 2 * day }

fn night(day: Int) -> Int { 2 * day + 1 }

fn parcel(shape: Shape, day: Int, number: Int) -> Text {
  "parcel {if shape == :sent_back_years_later { day % (days / 2) } else { day }}.{number}"
}

fn depot(shape: Shape) -> Org {
  var org = Org.new(), rng = random.new(1)
  for node in ["depot", "van"] { org.add(node, none, Period.since(0)) }

  var turns = List.filled_by(days * parcels_a_day, turn => turn)
  if shape == :newest_first { turns.reverse() }
  if shape == :shuffled { rng.shuffle(edit turns) }
  for turn in turns {
    day = turn / parcels_a_day
    node = parcel(shape, day, turn % parcels_a_day)
    is_open_ended = shape is :closed_later | :sent_on
    org.add(node, "depot", Period {
      start: morning(day),
      end: if is_open_ended { none } else { night(day) },
    })

    if shape == :closed_later { org.remove(node, Period.since(night(day))) }
    if shape == :sent_on { org.move(node, "van", night(day)) }
  }

  if shape == :loaded { Org.from_links(org.links()) } else { org }
}

// Each day, this lists the parcels, hands them over to the van and closes the depot for the night.
fn problem_of(shape: Shape) -> Text? {
  watch = Stopwatch.new()
  var org = depot(shape)
  if not org.children("depot", morning(days)).is_empty() { panic("a parcel was left behind") }
  for day in 0..days {
    expected = List.filled_by(parcels_a_day, number => parcel(shape, day, number))
    listed = org.children("depot", morning(day))
    if listed.sorted() != expected.sorted() { panic("day {day} is wrong") }

    org.remove("depot", Period.between(night(day), morning(day + 1)))
    org.merge("depot", "van", morning(day))
    if watch.problem(time_limit) is some(problem) { return problem }
  }

  none
}

fn main() -> u8 { report(Shape.all, problem_of) }
