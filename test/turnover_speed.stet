// Checks that a parent's children are found in good time, however many it has had at other times.

import hierarchy { Hierarchy, Period }

type Org = Hierarchy<Text, Int>

const days = 3650
const parcels_a_day = 100

// This takes about a second, so the limit leaves room for a busy machine.
const time_limit = 10s

fn parcel(day: Int, number: Int) -> Text { "parcel {day}.{number}" }

fn depot() -> Org {
  var org = Org.new()
  org.add("depot", none, Period.since(0))
  for day in 0..days {
    for number in 0..parcels_a_day {
      org.add(parcel(day, number), "depot", Period.between(day, day + 1))
    }
  }

  org
}

fn is_listed_in_time() -> Bool {
  deadline = Clock.monotonic() + time_limit
  org = depot()
  for day in 0..days {
    expected = List.filled_by(parcels_a_day, number => parcel(day, number))
    if org.children("depot", day).sorted() != expected.sorted() { panic("day {day} is wrong") }
    if Clock.monotonic() > deadline { return false }
  }

  if not org.children("depot", days).is_empty() { panic("a parcel was left behind") }
  true
}

fn main() -> u8 {
  if is_listed_in_time() { return 0 }
  Console.print("listing the depot's children took over {time_limit}")
  1
}
