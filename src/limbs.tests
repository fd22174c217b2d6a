import ./arrange
import ./parse
import ./samples

fn columns_of(text: Str) -> Columns {
  box = parse.read(text)
  columns.place(box, arrange.arrange(box, 1))
}

// The places where a line along the axis stops, and goes on further along.
fn breaks(placed: Columns) -> Int {
  placed.limbs.sum(each => List.filled_by(each.lines.size - 1, at => at).count(at => {
    (before, after) = (each.lines[at], each.lines[at + 1])
    before.from.radius == after.to.radius and before.to != after.from
  }))
}

test "a line is broken once for each crossing" {
  set_time_limit(120s)
  expect breaks(columns_of(samples.truck)) == 0 and breaks(columns_of(samples.simpson)) == 0
  expect breaks(columns_of(samples.eight)) == 1
}

test "a line is broken the same whichever way it runs" {
  (left, right) = (Point { x: 0, radius: 9 }, Point { x: 100, radius: 9 })
  gaps = [(60, 15), (20, 7)]
  expect broken(Line { from: left, to: right }, gaps).map(line => (line.from.x, line.to.x))
    == [(0, 13), (27, 45), (75, 100)]
  expect broken(Line { from: right, to: left }, gaps).map(line => (line.from.x, line.to.x))
    == [(100, 75), (45, 27), (13, 0)]
}

test "a ring and its sun are in proportion, unless the planet would be tiny or huge" {
  places = [110, 41, Int.max_value()].map(
    ring => columns_of(samples.shuttle.replace("64", "{ring}")).sets[0]
  )
  expect (places[0].ring_radius() - places[0].sun_radius * 110 / 40).abs() <= 1
  expect places[1].planet_radius == 14 and places[2].planet_radius == 36
}

test "an ordinary gearbox has no limbs" { expect columns_of(samples.dual_clutch).limbs.is_empty() }
