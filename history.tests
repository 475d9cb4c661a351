import ./period { Period }

test "a place that's set for a period gives way to the old one at its end" {
  var history = History<Text, Int>.new(rank: 0)
  history.set(Period.since(1), :root)
  history.set(Period.between(3, 5), :under("sales"))
  expect history.place(0) == :absent and history.place(2) == :root
  expect history.place(3) == :under("sales") and history.place(4) == :under("sales")
  expect history.place(5) == :root
  expect [0, 1, 3, 5].map(date => history.next_change(date)) == [some(1), some(3), some(5), none]
}

// With so few dates and parents, periods often touch, overlap and repeat a place.
type Date = Int where 0 <= it <= 7

test "a history agrees with a list of each date's place" (
  writes: List<(Period<Date>, Place<Bool>)>,
) {
  var history = History<Bool, Date>.new(rank: 0), places = List.filled(8, Place<Bool>.absent)
  for (period, place) in writes {
    history.set(period, place)
    for date in period.start..(period.end else 8) { places[date] = place }

    for date in 0..8 {
      expect history.place(date) == places[date]
      change = places[date..].find_where(later => later != places[date]).map(days => date + days)
      expect history.next_change(date).map(next => Int(next)) == change
    }
  }
}
