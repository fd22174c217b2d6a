// Joins each sun, ring, carrier, brake and clutch drum to its shaft. The columns say where each
// stands. This says how far out it reaches, and where its line is broken to let another cross.
import ./columns { Columns, Drum, SetPlace, Tube, gear_half_width }
import ./gearbox { Gearbox, Planetary }
import ./heights { Heights }

pub const carrier_offset = 22  // From a set's column to where its carrier may turn outward.
pub const pad_depth = 11  // From the end of a clutch's plate or a brake's disc to what it grips.
pub const housing_depth = 6

// Two lines that are no farther apart than this run together when they're bold.
pub const pen_room = 4
const ring_stub = 26  // From a ring to its drum, which leaves room for an arrow.
const half_gap = 7

// The drawing is a section, so each role has one limb above its axis and another below it.
pub table Half | sign: Int {
  upper        | -1
  lower        | 1
}

pub data Point { x: Int, radius: Int }

// It runs either along the axis or straight across.
pub data Line { from: Point, to: Point }

// A clutch between shafts has a bell on one and a plate on the other.
pub type Role = sun(Size) | ring(Size) | carrier(Size) | brake(Size) | bell(Size) | plate(Size)

// The lines that lead from a shaft's wall to something that turns with it, on one side of the axis.
// The limb on the other side differs only in where it's broken.
pub data Limb { role: Role, shaft: Size, half: Half, lines: List<Line> }

// The stretch of a limb that runs along the axis, from above its foot.
type Arch { role: Role, axis: Size, foot: Int, end: Int, radius: Int }

fn Arch.covers(self, axis: Size, x: Int) -> Bool {
  axis == @axis and min(@foot, @end) < x < max(@foot, @end)
}

// The lines are left whole, since the gears have no sizes yet.
pub fn join(box: Gearbox, edit placed: Columns) {
  (least_height, drum_step) = (placed.drum_style.least_height, placed.drum_style.drum_step)
  var floors = List.filled(box.axis_count, least_height)
  for index, shaft in box.shafts {
    floors[shaft.axis] = max(floors[shaft.axis], placed.shafts[index].tube.radius + least_height)
  }

  for index, set in box.sets {
    placed.sets[index].sun_radius = floors[box.shafts[set.sun].axis]
    placed.sets[index].planet_radius = planet_radius(set, placed.sets[index].sun_radius)
  }

  arches = stacked(box, placed, lowest_arches(box, placed, floors))
  for edit drum in placed.drums { drum.tube.radius = radius_of(arches, :bell(drum.clutch)) }

  // The brakes stand outside everything else on their axis, as the housing does.
  for edit brake in placed.brakes {
    axis = box.shafts[brake.shaft].axis
    brake.radius = floors[axis]
    for arch in arches.filter(each => each.axis == axis) {
      brake.radius =
        max(brake.radius, arch.radius + if arch.covers(axis, brake.x) { drum_step } else { 0 })
    }
  }

  // Nothing crosses a plain drum, so it has no lines to break, and is given room as a whole tube.
  if placed.drum_style is :plain { return }
  placed.limbs = Half.all.flat_map(half => limbs_of(box, placed, arches, half))
}

// The ring and the sun are in proportion to their teeth, unless the planet would be tiny or huge.
fn planet_radius(set: Planetary, sun_radius: Int) -> Int {
  excess = F64(set.ring_teeth - set.sun_teeth) / F64(set.sun_teeth)
  (F64(sun_radius) * excess / 2.0).round().to_int_clamped(14, 36)
}

fn lowest_arches(box: Gearbox, placed: Columns, floors: [Int]) -> List<Arch> {
  var arches = List<Arch>()
  for index, place in placed.sets {
    axis = box.shafts[box.sets[index].sun].axis
    (ring, turn) = (place.ring_radius() + ring_stub, place.x + place.side.sign * carrier_offset)
    arches.push(Arch { role: :ring(index), axis, foot: place.ring_x, end: place.x, radius: ring })
    arches.push(Arch {
      role: :carrier(index),
      axis,
      foot: place.carrier_x,
      end: turn,
      radius: place.pin_radius(),
    })
  }

  for drum in placed.drums {
    axis = box.shafts[drum.left_shaft].axis
    (foot, end) = (drum.tube.left, drum.tube.right)
    arches.push(Arch { role: :bell(drum.clutch), axis, foot, end, radius: floors[axis] })
  }

  arches
}

// Raises each arch over the sets that it passes, and over the shorter arches that it overlaps.
fn stacked(box: Gearbox, placed: Columns, arches: [Arch]) -> List<Arch> {
  drum_step = placed.drum_style.drum_step
  var done = List<Arch>()
  for arch in arches.sorted_by(each => (each.end - each.foot).abs()) {
    var radius = arch.radius
    for index, place in placed.sets {
      if arch.covers(box.shafts[box.sets[index].sun].axis, place.x) {
        radius = max(radius, place.ring_radius() + ring_stub + half_gap)
      }
    }

    for lower in done {
      if arch.covers(lower.axis, lower.foot) or arch.covers(lower.axis, lower.end) {
        radius = max(radius, lower.radius + drum_step)
      }
    }

    // A carrier that has to turn outward at all goes far enough to show it.
    if radius > arch.radius { radius = max(radius, arch.radius + drum_step) }
    done.push(Arch { ..arch, radius })
  }

  done
}

fn radius_of(arches: [Arch], role: Role) -> Int {
  arches.first_where(arch => arch.role == role)?.radius else panic("it has an arch")
}

// A limb that goes out from its shaft at `foot`, and then through these points.
fn limb(
  placed: Columns,
  role: Role,
  half: Half,
  shaft: Size,
  foot: Int,
  points: [(Int, Int)],
) -> Limb {
  var lines = List<Line>(), from = Point { x: foot, radius: placed.shafts[shaft].tube.radius }
  for (x, radius) in points {
    to = Point { x, radius }
    lines.push(Line { from, to })
    from = to
  }

  Limb { role, shaft, half, lines }
}

// Ends a limb with the bar that stands for a gear's teeth.
fn Limb.with_teeth(take self) -> Limb {
  (rim, bar) = (@lines[@lines.size - 1].to, gear_half_width - 1)
  teeth = Line { from: Point { ..rim, x: rim.x - bar }, to: Point { ..rim, x: rim.x + bar } }
  Limb { ..self, lines: @lines + [teeth] }
}

fn limbs_of(box: Gearbox, placed: Columns, arches: [Arch], half: Half) -> List<Limb> {
  var found = List<Limb>()
  for index, set in box.sets {
    // As with other gears, the bars are a pixel inside the rims, so that those that mesh just meet.
    place = placed.sets[index]
    found.push(
      limb(placed, :sun(index), half, set.sun, place.x, [(place.x, place.sun_radius - 1)])
        .with_teeth()
    )

    top = radius_of(arches, :ring(index))
    points = [(place.ring_x, top), (place.x, top), (place.x, place.ring_radius() + 1)]
    found.push(limb(placed, :ring(index), half, set.ring, place.ring_x, points).with_teeth())

    arm = carrier_points(place, radius_of(arches, :carrier(index)))
    found.push(limb(placed, :carrier(index), half, set.carrier, place.carrier_x, arm))
  }

  for brake in placed.brakes {
    found.push(limb(placed, :brake(brake.clutch), half, brake.shaft, brake.x, [
      (brake.x, brake.radius),
    ]))
  }

  for drum in placed.drums {
    found.extend([bell(placed, drum, half), plate(placed, drum, half)])
  }

  found
}

// The outer part of a clutch, which reaches from its left shaft to just past its plate.
pub fn bell(placed: Columns, drum: Drum, half: Half) -> Limb {
  Tube { left, right, radius } = drum.tube
  limb(placed, :bell(drum.clutch), half, drum.left_shaft, left, [
    (left, radius),
    (right + 5, radius),
  ])
}

pub fn plate(placed: Columns, drum: Drum, half: Half) -> Limb {
  (x, radius) = (drum.tube.right, drum.tube.radius - pad_depth)
  limb(placed, :plate(drum.clutch), half, drum.right_shaft, x, [(x, radius)])
}

// A carrier ends in a pin, which runs through the planet and sticks out of its far side.
fn carrier_points(place: SetPlace, top: Int) -> List<(Int, Int)> {
  (turn, pin) = (place.x + place.side.sign * carrier_offset, place.pin_radius())
  tip = (place.x - place.side.sign * (gear_half_width + 3), pin)
  if top == pin { return [(place.carrier_x, pin), tip] }
  [(place.carrier_x, top), (turn, top), (turn, pin), tip]
}

fn is_between(n: Int, a: Int, b: Int) -> Bool { min(a, b) < n < max(a, b) }

// Breaks each line wherever a disc, a gear or a dashed tie passes through it.
pub fn break_lines(box: Gearbox, edit placed: Columns, across: Heights) {
  placed.limbs = placed.limbs.map(limb => Limb {
    ..limb,
    lines: limb.lines.flat_map(line => broken(line, gaps_in(box, placed, across, limb, line))),
  })
}

// The middle and the half width of each gap that a line needs.
fn gaps_in(
  box: Gearbox,
  placed: Columns,
  across: Heights,
  own: Limb,
  line: Line,
) -> List<(Int, Int)> {
  axis = box.shafts[own.shaft].axis
  var gaps = List<(Int, Int)>()
  for other in placed.limbs {
    if box.shafts[other.shaft].axis != axis or other.half != own.half { continue }
    for disc in other.lines {
      if is_between(disc.from.x, line.from.x, line.to.x)
          and is_between(line.from.radius, disc.from.radius, disc.to.radius) {
        gaps.push((disc.from.x, half_gap))
      }
    }
  }

  // A gear's gap has room for the dashed ties in its column too.
  y = across.axes[axis] + own.half.sign * line.from.radius
  for gear, place in placed.gears {
    if box.axis_of_gear(gear) == axis
        and is_between(place.x, line.from.x, line.to.x)
        and train_passes(box, placed, across, place.x, y) {
      gaps.push((place.x, columns.lane_offset + place.margin + 4))
    }
  }

  gaps
}

// A train's gears and ties fill its column, from its highest rim to its lowest.
fn train_passes(box: Gearbox, placed: Columns, across: Heights, x: Int, y: Int) -> Bool {
  var is_above = false, is_below = false
  for gear, place in placed.gears {
    if place.x != x { continue }
    center = across.axes[box.axis_of_gear(gear)]
    if center - across.radii[gear] < y { is_above = true }
    if center + across.radii[gear] > y { is_below = true }
  }

  is_above and is_below
}

fn broken(line: Line, gaps: [(Int, Int)]) -> List<Line> {
  sign = (line.to.x - line.from.x).sign()
  var pieces = List<Line>(), from = line.from
  for (x, half) in gaps.sorted_by(((x, _)) => sign * x) {
    pieces.push(Line { from, to: Point { ..from, x: x - sign * half } })
    from.x = x + sign * half
  }

  pieces + [Line { from, to: line.to }]
}

// The room that each set, brake, ring and carrier takes around a shaft's axis.
pub fn envelopes(box: Gearbox, placed: Columns) -> List<(Size, Tube)> {
  var found = List<(Size, Tube)>()
  for each in placed.limbs {
    // A tube covers both sides of its axis, and the halves are alike until their lines are broken.
    // So the lower half would only repeat the upper.
    if each.half is :lower { continue }
    for line in each.lines {
      (left, right) = (min(line.from.x, line.to.x), max(line.from.x, line.to.x))
      found.push((each.shaft, Tube { left, right, radius: max(line.from.radius, line.to.radius) }))
    }
  }

  for index, place in placed.sets {
    half = columns.set_label_reach(box.sets[index])
    found.push(
      (
        box.sets[index].sun,
        Tube { left: place.x - half, right: place.x + half, radius: place.ring_radius() },
      )
    )
  }

  for brake in placed.brakes {
    half = columns.brake_half_width(box, brake.clutch)
    radius = brake.radius + pad_depth + housing_depth
    found.push((brake.shaft, Tube { left: brake.x - half, right: brake.x + half, radius }))
  }

  found
}
