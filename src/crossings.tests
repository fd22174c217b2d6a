import ./indexes { counting }
import ./parse
import ./samples
import ./stations { Purpose }

// The set's stations, and those of its brake and its clutch, in some order.
fn crossings_of(order: [Purpose]) -> (Int, Int) {
  box = parse.read(samples.shuttle)
  all = stations.list(box)
  chosen = order.map(purpose => all.first_where(each => each.purpose == purpose) else panic("typo"))
  found = count(box, chosen, counting(chosen.size))
  (found.by_discs, found.by_gears)
}

test "a ring's drum may reach over its carrier's, but not the other way around" {
  expect crossings_of([:set(0), :carrier(0), :ring(0)]) == (0, 0)
  expect crossings_of([:ring(0), :set(0), :carrier(0)]) == (0, 0)
  expect crossings_of([:set(0), :ring(0), :carrier(0)]) == (1, 0)
  expect crossings_of([:carrier(0), :ring(0), :set(0)]) == (1, 0)
}

test "a clutch's drum may reach over a whole set, but not part of one" {
  expect crossings_of([:foot(1), :ring(0), :set(0), :carrier(0), :foot(1)]) == (0, 0)
  expect crossings_of([:ring(0), :foot(1), :set(0), :carrier(0), :foot(1)]) == (1, 0)
  expect crossings_of([:ring(0), :foot(1), :set(0), :foot(1), :carrier(0)]) == (2, 0)
}

test "a brake or a gear counts as crossing every drum that's over it" {
  expect crossings_of([:set(0), :brake(0), :carrier(0), :ring(0)]) == (2, 0)
  expect crossings_of([:brake(0), :set(0), :carrier(0), :train([0, 1]), :ring(0)]) == (0, 1)
}
