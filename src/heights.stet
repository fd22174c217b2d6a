// Spaces the axes and sizes the gears, in pixels.
//
// Gears that mesh should touch, with radii in proportion to their teeth. Both can't always hold, so
// for any spacing the gears are fitted into the room that there is, and then the spacing is
// adjusted to improve the fit. Proportion gives way first. A mesh that still can't touch is left
// open.
import ./arrange { Arrangement }
import ./columns { Columns, Tube }
import ./gearbox { Gearbox, Mesh }
import ./limbs { pen_room }

pub data Heights { axes: List<Int>, radii: List<Int>, height: Int }

const clearance = 10       // Between a gear and anything that it doesn't touch.
const least_rim = 12       // How far the smallest gear stands out from its shaft.
const least_gap = 20       // So that two axes are never mistaken for one.
const roomy_distance = 96  // Two axes that mesh look cramped if they're closer.
const largest_free_radius = 56.0

// What each blemish costs, in pixels of height.
const open_mesh = 5000.0
const wrong_proportion = 3000.0  // For a gear whose radius is off by the whole center distance.
const cramped = 3.0

// The nearest thing above or below a gear in its column, and the least room that it needs.
type Neighbor { row: Size, radius: Int }

type Wheel {
  gear: Size,
  row: Size,
  teeth: F64,
  least: Int,
  neighbors: List<Neighbor>,
  can_touch_previous: Bool,
  drums: List<Int>,  // The radii of those around it, if it's at the top or the bottom of its train.
}

// A rim that ends this near a drum's line neither passes through a gap nor clears a whole line.
fn Wheel.grazed_drum(self, radius: Int) -> Int? {
  @drums.first_where(drum => (drum - radius).abs() <= pen_room)
}

// Each train's gears, from the top.
fn wheels_of(box: Gearbox, arrangement: Arrangement, placed: Columns) -> List<List<Wheel>> {
  meshes = Set.of(box.meshes.flat_map(mesh => [mesh, Mesh { a: mesh.b, b: mesh.a }] + List<Mesh>()))
  all_tubes = tubes(box, arrangement, placed)
  var trains = List<List<Wheel>>()
  for station in arrangement.stations {
    :train(gears) = station.purpose else continue
    var wheels = List<Wheel>()
    x = placed.gears[gears[0]].x
    cut = all_tubes.filter(((_, tube)) => tube.reaches_into(x, x))
    column = cross_section(box, arrangement, placed, gears, cut)
    for gear in gears.sorted_by(gear => arrangement.rows[box.axis_of_gear(gear)]) {
      row = arrangement.rows[box.axis_of_gear(gear)]
      at = column.find_where(other => other.row == row) else panic("a gear is in its own column")
      is_outermost = wheels.size == 0 or wheels.size == gears.size - 1
      wheels.push(Wheel {
        gear,
        row,
        teeth: F64(box.gears[gear].teeth),
        least: column[at].radius,
        neighbors: column[..at].last_items(1) + column[at + 1..].first_items(1),
        can_touch_previous: wheels.last() is some(previous)
          and previous.row == column[at - 1].row
          and meshes.has(Mesh { a: previous.gear, b: gear }),
        drums: cut
          .filter(((on, tube)) => is_outermost and on == row and tube.radius > column[at].radius)
          .map(((_, tube)) => tube.radius),
      })
    }

    trains.push(wheels)
  }

  trains
}

// Every shaft, drum, set and brake, with its row.
fn tubes(box: Gearbox, arrangement: Arrangement, placed: Columns) -> List<(Size, Tube)> {
  var found = List<(Size, Tube)>()
  for index, shaft in box.shafts {
    found.push((arrangement.rows[shaft.axis], placed.shafts[index].tube))
  }

  for drum in placed.drums {
    found.push((arrangement.rows[box.shafts[drum.left_shaft].axis], drum.tube))
  }

  for (shaft, tube) in limbs.envelopes(box, placed) {
    found.push((arrangement.rows[box.shafts[shaft].axis], tube))
  }

  found
}

// What a train's column cuts through, from the top.
fn cross_section(
  box: Gearbox,
  arrangement: Arrangement,
  placed: Columns,
  gears: [Size],
  cut: [(Size, Tube)],
) -> List<Neighbor> {
  var radii = Map<Size, Int>()
  for (row, tube) in cut {
    edit radius = radii.get_or_insert(row, 0)
    radius = max(radius, tube.radius)
  }

  for gear in gears {
    radii[arrangement.rows[box.axis_of_gear(gear)]] =
      placed.shafts[box.gears[gear].shaft].tube.radius + least_rim
  }

  radii.map((row, radius) => Neighbor { row, radius }).sorted_by(neighbor => neighbor.row)
}

// Gears that touch one after another. Choosing the first one's radius settles the rest: each has
// its offset plus or minus that radius, by turns.
type Run { wheels: List<Wheel>, offsets: List<Int>, low: Int, high: Int }

type Fit { radii: List<Int>, cost: F64, avoids_drums: Bool }

fn Wheel.largest(self, ys: [Int]) -> Int {
  @neighbors.map(other => (ys[other.row] - ys[@row]).abs() - other.radius - clearance).min()
    else Int.max_value() / 2
}

// Only the last fit avoids the drums' lines, so that those few pixels never change the spacing.
fn fit(trains: [List<Wheel>], ys: [Int], gear_count: Size, avoids_drums: Bool = false) -> Fit {
  var found = Fit { radii: List.filled(gear_count, 0), cost: F64(ys[ys.size - 1]), avoids_drums }
  for train in trains { found.add_train(train, ys) }
  found
}

fn Fit.add_train(edit self, train: [Wheel], ys: [Int]) {
  most_teeth = train.map(wheel => wheel.teeth).max() else panic("a train has a gear")
  free_scale = min(1.4, largest_free_radius / most_teeth)
  var run = Run.of(train[0], train[0].largest(ys))
  for at in 1..train.size {
    (previous, wheel) = (train[at - 1], train[at])
    distance = ys[wheel.row] - ys[previous.row]
    if wheel.can_touch_previous {
      shortfall = run.extend(wheel, distance, wheel.largest(ys))
      if shortfall == 0 { continue }

      // The shortfall shows the search which way to go.
      @cost += open_mesh + 20.0 * F64(shortfall)
    }

    @add_run(run, ys, free_scale)
    run = Run.of(wheel, min(wheel.largest(ys), distance - @radii[previous.gear] - clearance))
  }

  @add_run(run, ys, free_scale)
}

fn Run.of(wheel: Wheel, largest: Int) -> Run {
  Run { wheels: [wheel], offsets: [0], low: wheel.least, high: largest }
}

// Adds the wheel and returns 0, or returns how many pixels are lacking.
fn Run.extend(edit self, wheel: Wheel, distance: Int, largest: Int) -> Int {
  offset = distance - @offsets[@offsets.size - 1]
  (low, high) = if sign_at(@offsets.size) > 0 {
    (max(@low, wheel.least - offset), min(@high, largest - offset))
  } else {
    (max(@low, offset - largest), min(@high, offset - wheel.least))
  }

  if low > high { return low - high }
  @wheels.push(wheel)
  @offsets.push(offset)
  @low = low
  @high = high
  0
}

fn sign_at(at: Int) -> Int {
  if at % 2 == 0 { 1 } else { -1 }
}

fn Run.radii(self, first: Int) -> List<Int> {
  List.filled_by(@offsets.size, at => @offsets[at] + sign_at(at) * first)
}

// Returns the nearest radii with which no rim grazes a drum. If the run has no room for those, a
// gear that grazes one shrinks by itself, and leaves its mesh open.
fn Run.radii_off_drums(self, first: Int) -> List<Int> {
  // Each end of the run rules out a band, and the two may be side by side.
  for shift in 0..=2 * (2 * pen_room + 1) {
    for tried in [first - shift, first + shift] {
      radii = @radii(tried)
      if @low <= tried <= @high
          and [0, radii.size - 1].all(at => @wheels[at].grazed_drum(radii[at]) is none) {
        return radii
      }
    }
  }

  var radii = @radii(first)
  for at, wheel in @wheels {
    if wheel.grazed_drum(radii[at]) is some(drum) { radii[at] = drum - pen_room - 1 }
  }

  radii
}

// A gear that touches nothing is drawn at `free_scale` pixels for each tooth.
fn Fit.add_run(edit self, run: Run, ys: [Int], free_scale: F64) {
  wheels = run.wheels
  var teeth = 0.0
  for at in 1..wheels.size { teeth += wheels[at - 1].teeth + wheels[at].teeth }
  length = ys[wheels[wheels.size - 1].row] - ys[wheels[0].row]
  scale = if wheels.size > 1 { F64(length) / teeth } else { free_scale }

  var wishes = 0.0
  for at, wheel in wheels {
    wishes += F64(sign_at(at)) * (scale * wheel.teeth - F64(run.offsets[at]))
  }

  first = (wishes / F64(wheels.size)).round().to_int_clamped(run.low, run.high)
  radii = if @avoids_drums { run.radii_off_drums(first) } else { run.radii(first) }
  for at, wheel in wheels { @radii[wheel.gear] = radii[at] }

  if wheels.size == 1 {
    @cost += cramped * (scale * wheels[0].teeth - F64(first)).abs()
  }

  for at in 1..wheels.size {
    (a, b) = (wheels[at - 1], wheels[at])
    distance = ys[b.row] - ys[a.row]
    error = F64(@radii[a.gear]) / F64(distance) - a.teeth / (a.teeth + b.teeth)

    // Rounding to a whole pixel isn't a blemish.
    @cost += wrong_proportion * max(0.0, error.abs() - 0.01)
  }

  if wheels.size > 1 { @cost += cramped * F64(max(0, roomy_distance - length)) }
}

// The room that each row's shafts, drums and flanges take, with their labels.
fn footprints(box: Gearbox, arrangement: Arrangement, placed: Columns) -> List<List<Tube>> {
  var found = List.filled(box.axis_count, List<Tube>())
  for (row, tube) in tubes(box, arrangement, placed) + terminals(box, arrangement, placed) {
    found[row].push(Tube {
      left: tube.left - clearance,
      right: tube.right + clearance,
      radius: tube.radius + columns.label_room,
    })
  }

  found
}

fn terminals(box: Gearbox, arrangement: Arrangement, placed: Columns) -> List<(Size, Tube)> {
  [(box.input, placed.input_x), (box.output, placed.output_x)].map(((shaft, x)) => {
    half = columns.terminal_half_width(box, shaft)
    tube = Tube { left: x - half, right: x + half, radius: placed.shafts[shaft].tube.radius }
    (arrangement.rows[box.shafts[shaft].axis], tube)
  })
}

// A row has to be at least `distance` below row `above`. That leaves room for the smallest gears.
type Keepout { above: Size, distance: Int }

// Returns each row's keepouts. Two rows with nothing at the same x can be very close.
fn keepouts(rows: [List<Tube>]) -> List<List<Keepout>> {
  List.filled_by(rows.size, row => {
    var found = List<Keepout>()
    for above in 0..row {
      var distance = 0
      for a in rows[above] {
        for b in rows[row] {
          if a.reaches_into(b.left, b.right) { distance = max(distance, a.radius + b.radius + 4) }
        }
      }

      if distance > (row - above) * least_gap { found.push(Keepout { above, distance }) }
    }

    found
  })
}

// Returns each row's y, with these gaps between rows wherever they're wide enough.
fn spread(gaps: [Int], limits: [List<Keepout>]) -> List<Int> {
  var ys: List<Int> = [0]
  for at, gap in gaps {
    var y = ys[at] + max(gap, least_gap)
    for limit in limits[at + 1] { y = max(y, ys[limit.above] + limit.distance) }
    ys.push(y)
  }

  ys
}

pub fn choose(box: Gearbox, arrangement: Arrangement, placed: Columns, work: Int) -> Heights {
  trains = wheels_of(box, arrangement, placed)
  rows = footprints(box, arrangement, placed)
  ys = adjust(trains, keepouts(rows), box.gears.size, work)
  radii = fit(trains, ys, box.gears.size, avoids_drums: true).radii

  var circles = List<(Size, Int)>()
  for row, prints in rows { circles.append(prints.map(tube => (Size(row), tube.radius))) }
  for gear, radius in radii {
    circles.push((arrangement.rows[box.axis_of_gear(gear)], radius))
  }

  var top = 0, bottom = 0
  for (row, radius) in circles {
    top = min(top, ys[row] - radius)
    bottom = max(bottom, ys[row] + radius)
  }

  Heights { axes: arrangement.rows.map(row => ys[row] - top), radii, height: bottom - top }
}

// Changes one gap, or two neighboring ones, for as long as that improves the fit and there's work
// left. Returns each row's y.
fn adjust(
  trains: [List<Wheel>],
  limits: [List<Keepout>],
  gear_count: Size,
  work: Int,
) -> List<Int> {
  gap_count = limits.size - 1
  var ys = spread(List.filled(gap_count, roomy_distance), limits)
  var cost = fit(trains, ys, gear_count).cost
  var tries_left = work / (gear_count + limits.size)
  for step in [32, 16, 8, 4, 2, 1] {
    var has_improved = true
    while has_improved and tries_left > 0 {
      has_improved = false
      for at in 0..gap_count {
        for (own, next) in [(1, 0), (-1, 0), (1, -1), (-1, 1), (1, 1), (-1, -1)] {
          if tries_left <= 0 or (next != 0 and at + 1 == gap_count) { continue }
          tries_left -= 1
          var gaps = List.filled_by(gap_count, row => ys[row + 1] - ys[row])
          gaps[at] += own * step
          if next != 0 { gaps[at + 1] += next * step }
          tried = spread(gaps, limits)
          tried_cost = fit(trains, tried, gear_count).cost
          if tried_cost < cost {
            ys = tried
            cost = tried_cost
            has_improved = true
          }
        }
      }
    }
  }

  ys
}
