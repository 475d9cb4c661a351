import ./chart { Chart }
import ./history { Place }
import ./period { Period }

// With so few groups and dates, links are often cut, joined and overwritten.
type Group = Int where 0 <= it <= 1
type Date = Int where 0 <= it <= 3

// One group is too many for a parent's family, so its roster is used too.
const group_size = max_first_children + 22

// Each write is made to every node of a group.
test "a chart's index lists a parent's children of each date, and few others" (
  writes: List<(Group, Period<Date>, Place<Group>)>,
) {
  var chart = Chart<Int, Date>.new()
  for (group, period, drawn) in writes {
    place: Place<Int> = match drawn {
      :absent => :absent
      :root => :root
      :under(parent) => :under(parent)
    }

    for seat in 0..group_size { chart.write(2 * seat + group, period, place) }
  }

  nodes = chart.nodes()
  for parent in 0..=1 {
    for date in 0..=3 {
      listed = chart.index.possible_children(parent, date, date)
      children = nodes.filter(node => chart.place(node, date) == :under(parent))
      expect children.all(child => listed.has(child))
      expect listed.size <= children.size + max_first_children
    }
  }
}
