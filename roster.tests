import random
import ./period { Period }

fn stay(child: Int, period: Period<Int>) -> Stay<Int, Int> { Stay { child, rank: child, period } }

test "a gap leaves what's on each side of it, and one in a stay that isn't there does nothing" {
  var roster = Roster<Int, Int>.new()
  roster.cut(1, 1, 0, Period.since(0))
  roster.add(stay(2, Period.between(1, 8)))
  roster.add(stay(1, Period.since(0)))
  roster.cut(2, 2, 1, Period.between(3, 5))
  roster.cut(3, 3, 0, Period.since(0))
  expect roster.children(0, 0) == [1] and roster.children(0, 1) == [1, 2]
  expect roster.children(3, 4) == [1] and roster.children(2, none) == [1, 2, 2]
  expect roster.children(8, none) == [1]
}

// It takes hundreds of stays to split a shelf, which a generated list seldom has.
test "a roster agrees with a plain list as it grows to many shelves and is emptied" {
  var rng = random.new(each(0..3)), roster = Roster<Int, Int>.new()
  var plain = List<Stay<Int, Int>>()
  for child in 0..1000 {
    start = rng.below(50)
    plain.push(stay(child, Period {
      start,
      end: if child % 9 == 0 { none } else { start + 1 + rng.below(9) },
    }))

    roster.add(plain[child])
  }

  while not plain.is_empty() {
    cut = plain.swap_remove(rng.below(plain.size))
    day = cut.period.start + rng.below(2)
    if day > cut.period.start and cut.period.has(day) {
      plain.push(stay(cut.child, Period.between(cut.period.start, day)))
      roster.cut(cut.child, cut.rank, cut.period.start, Period.since(day))
    } else {
      roster.cut(cut.child, cut.rank, cut.period.start, cut.period)
    }

    date = rng.below(60)
    expected =
      plain.filter(kept => kept.period.has(date)).sorted_by(kept => (kept.period.start, kept.rank))
    expect roster.children(date, date) == expected.map(kept => kept.child)
  }

  expect roster.shelves.is_empty()
}
