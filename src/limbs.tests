import ./layout
import ./parse
import ./samples

fn columns_of(text: Str) -> Columns { layout.lay_out(parse.read(text), 1).along }

// The half that has each place where a line along the axis stops, and goes on further along.
fn breaks(text: Str) -> List<Half> {
  var found = List<Half>()
  for each in columns_of(text).limbs {
    for at in 1..each.lines.size {
      (before, after) = (each.lines[at - 1], each.lines[at])
      if before.from.radius == after.to.radius and before.to != after.from { found.push(each.half) }
    }
  }

  found
}

test "a line is broken once for each crossing" {
  set_time_limit(120s)
  expect breaks(samples.truck).is_empty() and breaks(samples.simpson).is_empty()
  expect breaks(samples.eight) == [:upper, :lower]
  expect breaks(samples.dual_clutch + "order G1 G2 G3") == [:lower]
}

test "a line is broken the same whichever way it runs" {
  (left, right) = (Point { x: 0, radius: 9 }, Point { x: 100, radius: 9 })
  gaps = [(60, 15), (20, 7)]
  expect broken(Line { from: left, to: right }, gaps).map(line => (line.from.x, line.to.x))
    == [(0, 13), (27, 45), (75, 100)]
  expect broken(Line { from: right, to: left }, gaps).map(line => (line.from.x, line.to.x))
    == [(100, 75), (45, 27), (13, 0)]
}

test "a ring and its sun are in proportion, unless the planet would be tiny or huge" {
  places = [110, 41, Int.max_value()].map(
    ring => columns_of(samples.shuttle.replace("64", "{ring}")).sets[0]
  )
  expect (places[0].ring_radius() - places[0].sun_radius * 110 / 40).abs() <= 1
  expect places[1].planet_radius == 14 and places[2].planet_radius == 36
}

test "an ordinary gearbox has no limbs" { expect columns_of(samples.dual_clutch).limbs.is_empty() }
