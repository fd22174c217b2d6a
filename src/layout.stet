// A finished layout, which is checked against the rules of a schematic before anything draws it.
part limb_checks

import ./arrange { Arrangement }
import ./columns { Columns, Tube, gear_half_width }
import ./drums
import ./gearbox { Gearbox, Mesh }
import ./heights { Heights }
import ./limbs { Half, Limb, Line, Role, pen_room }
import ./rules

pub data Layout { along: Columns, across: Heights }

// A gear as it's drawn: a stick from y - radius to y + radius, with a bar across each end.
pub data Stick { x: Int, y: Int, radius: Int }

pub fn Layout.stick(self, box: Gearbox, gear: Size) -> Stick {
  Stick {
    x: @along.gears[gear].x,
    y: @across.axes[box.axis_of_gear(gear)],
    radius: @across.radii[gear],
  }
}

pub fn Layout.tube(self, shaft: Size) -> Tube { @along.shafts[shaft].tube }

pub fn Layout.shaft_y(self, box: Gearbox, shaft: Size) -> Int {
  @across.axes[box.shafts[shaft].axis]
}

spec fn Stick.area(self) -> rules.Area {
  rules.Area { left: @x - gear_half_width, right: @x + gear_half_width, y: @y, radius: @radius }
}

// The space between the rims of two gears in one column, which is 0 if they touch.
pub fn Stick.gap_to(self, other: Stick) -> Int { (@y - other.y).abs() - @radius - other.radius }

pub fn lay_out(box: Gearbox, effort: u16) -> Layout {
  claim if succeeds { rules.are_kept(box, result) }

  layout = measure(box, arrange.arrange(box, effort), 3_000_000 * Int(effort))
  if not is_sound(box, layout) { panic("the layout breaks a rule of the schematic") }
  layout
}

fn measure(box: Gearbox, arrangement: Arrangement, work: Int) -> Layout {
  var along = columns.place(box, arrangement)
  across = heights.choose(box, arrangement, along, work)
  limbs.break_lines(box, edit along, across)
  Layout { along, across }
}

fn is_sound(box: Gearbox, layout: Layout) -> Bool {
  claim result == rules.are_kept(box, layout)

  sticks = List.filled_by(box.gears.size, gear => layout.stick(box, gear))
  prove every gear in 0..box.gears.size {
    sticks[gear].area() == rules.gear_area(box, layout, gear)
  }

  meshes_line_up(box.meshes, sticks)
    and only_meshes_touch(box.meshes, sticks)
    and shafts_nest(box, layout)
    and gears_are_clear(box, layout)
    and clutches_are_clear(box, layout)
    and flanges_are_outermost(box, layout)
    and drum_style_is_allowed(box, layout)
    and limbs_are_sound(box, layout)
    and box.orders.all(order => run_left_to_right(box, layout, order.gears))
}

fn drum_style_is_allowed(box: Gearbox, layout: Layout) -> Bool {
  claim result == rules.drum_style_is_allowed(box, layout)

  drums.styles_for(box).has(layout.along.drum_style)
}

fn run_left_to_right(box: Gearbox, layout: Layout, gears: [Size]) -> Bool {
  claim result == rules.run_left_to_right(box, layout, gears)

  for at in 1..gears.size {
    (before, own) = (layout.stick(box, gears[at - 1]), layout.stick(box, gears[at]))
    if own.x - before.x <= 2 * gear_half_width { return false }
  }

  true
}

fn meshes_line_up(meshes: [Mesh], sticks: [Stick]) -> Bool {
  meshes.all(
    mesh => sticks[mesh.a].x == sticks[mesh.b].x and sticks[mesh.a].gap_to(sticks[mesh.b]) >= 0
  )
}

fn only_meshes_touch(meshes: [Mesh], sticks: [Stick]) -> Bool {
  claim result == every a in 0..sticks.size, b in 0..a {
    rules.are_meshed(meshes, a, b) or sticks[a].area().misses(sticks[b].area())
  }

  for a in 0..sticks.size {
    for b in 0..a {
      are_apart =
        (sticks[a].x - sticks[b].x).abs() > 2 * gear_half_width or sticks[a].gap_to(sticks[b]) > 0
      if not are_apart and not meshes.has(Mesh { a, b }) and not meshes.has(Mesh { a: b, b: a }) {
        return false
      }
    }
  }

  true
}

fn surrounds(outer: Tube, inner: Tube) -> Bool {
  outer.radius > inner.radius and inner.left < outer.left and outer.right < inner.right
}

// Two shafts on an axis are apart, or one sticks out of both ends of the other. A hollow one has a
// core, which is the designer's choice if there was one.
fn shafts_nest(box: Gearbox, layout: Layout) -> Bool {
  claim result == rules.shafts_nest(box, layout)

  for index, shaft in box.shafts {
    tube = layout.tube(index)
    if tube.radius < 0 or tube.right < tube.left { return false }
    var has_core = false
    for other_index, other_shaft in box.shafts {
      invariant every done in 0..other_index { rules.share_well(box, layout, index, done) }
      invariant has_core == any done in 0..other_index { rules.surrounds(box, layout, index, done) }

      if other_index == index or other_shaft.axis != shaft.axis { continue }
      other = layout.tube(other_index)
      if surrounds(tube, other) {
        has_core = true
      } else if other.reaches_into(tube.left, tube.right) and not surrounds(other, tube) {
        return false
      }
    }

    if has_core != (tube.radius > 0) { return false }
    some(core) = shaft.core else continue
    if box.shafts[core].axis != shaft.axis or not surrounds(tube, layout.tube(core)) {
      return false
    }
  }

  true
}

// Whether a shaft runs all the way from `left` to `right` with no hollow one over it.
fn is_exposed(box: Gearbox, layout: Layout, shaft: Size, left: Int, right: Int) -> Bool {
  claim result == rules.is_bare(box, layout, shaft, left, right)

  tube = layout.tube(shaft)
  for index, other in box.shafts {
    is_outside = other.axis == box.shafts[shaft].axis and layout.tube(index).radius > tube.radius
    if is_outside and layout.tube(index).reaches_into(left, right) { return false }
  }

  tube.left <= left and right <= tube.right
}

// Each gear stands out from an exposed part of its shaft, and misses other axes' shafts and all
// plain drums.
fn gears_are_clear(box: Gearbox, layout: Layout) -> Bool {
  claim result == every gear in 0..box.gears.size { rules.gear_is_clear(box, layout, gear) }

  for index, gear in box.gears {
    invariant every done in 0..index { rules.gear_is_clear(box, layout, done) }

    stick = layout.stick(box, index)
    (left, right) = (stick.x - gear_half_width, stick.x + gear_half_width)
    if stick.radius <= layout.tube(gear.shaft).radius { return false }
    if not is_exposed(box, layout, gear.shaft, left, right) { return false }
    for other, shaft in box.shafts {
      is_on_own_axis = shaft.axis == box.axis_of_gear(index)
      if not is_on_own_axis and cuts(stick, layout.tube(other), layout.shaft_y(box, other)) {
        return false
      }
    }

    if layout.along.drum_style is :plain
        and layout.along.drums.any(
          drum => cuts(stick, drum.tube, layout.shaft_y(box, drum.left_shaft))
        ) {
      return false
    }
  }

  true
}

fn cuts(stick: Stick, tube: Tube, y: Int) -> Bool {
  tube.reaches_into(stick.x - gear_half_width, stick.x + gear_half_width)
    and (stick.y - y).abs() <= stick.radius + tube.radius
}

// Each clutch, and the input and the output, can get at its shafts.
fn clutches_are_clear(box: Gearbox, layout: Layout) -> Bool {
  claim result == rules.clutches_are_clear(box, layout)

  for index, clutch in box.clutches {
    is_clear = match clutch.grip {
      :gear(gear) => is_collar_clear(box, layout, gear)
      :shafts(a, b) => is_drum_clear(box, layout, index, a, b)
      :brake(_) => has_limb(layout, :brake(index))
    }

    if not is_clear { return false }
  }

  (input_x, output_x) = (layout.along.input_x, layout.along.output_x)
  is_exposed(box, layout, box.input, input_x, input_x)
    and is_exposed(box, layout, box.output, output_x, output_x)
}

fn is_collar_clear(box: Gearbox, layout: Layout, gear: Size) -> Bool {
  place = layout.along.gears[gear]
  near = place.x + place.side.sign * gear_half_width
  far = near + place.side.sign * columns.collar_width
  is_exposed(box, layout, box.gears[gear].shaft, min(near, far), max(near, far))
}

fn is_drum_clear(box: Gearbox, layout: Layout, clutch: Size, a: Size, b: Size) -> Bool {
  claim if clutch < box.clutches.size and box.clutches[clutch].grip == :shafts(a, b) {
    result == rules.clutch_is_clear(box, layout, clutch)
  }

  for drum in layout.along.drums {
    if drum.clutch != clutch { continue }
    ends = (drum.left_shaft, drum.right_shaft)
    tube = drum.tube
    if ends != (a, b) and ends != (b, a) { return false }
    if not is_exposed(box, layout, drum.left_shaft, tube.left, tube.left) { return false }
    if not is_exposed(box, layout, drum.right_shaft, tube.right, tube.right) { return false }
  }

  layout.along.drums.any(drum => drum.clutch == clutch)
}

// No shaft but the input or the output lies wholly beyond a flange on its axis.
fn flanges_are_outermost(box: Gearbox, layout: Layout) -> Bool {
  claim result == rules.flanges_are_outermost(box, layout)

  (input_x, output_x) = (layout.along.input_x, layout.along.output_x)
  faces_left = output_faces_left(box, layout)
  for index, shaft in box.shafts {
    if index == box.input or index == box.output { continue }
    tube = layout.tube(index)
    if shaft.axis == box.shafts[box.input].axis and tube.right <= input_x { return false }
    is_beyond_output = if faces_left { tube.right <= output_x } else { tube.left >= output_x }
    if shaft.axis == box.shafts[box.output].axis and is_beyond_output { return false }
  }

  true
}

fn output_faces_left(box: Gearbox, layout: Layout) -> Bool {
  claim result == rules.output_faces_left(box, layout)

  (axis, x) = (box.shafts[box.output].axis, layout.along.output_x)
  for gear in 0..box.gears.size {
    if box.axis_of_gear(gear) == axis and layout.along.gears[gear].x - gear_half_width > x {
      return true
    }
  }

  layout.along.drums.any(drum => box.shafts[drum.left_shaft].axis == axis and drum.tube.left > x)
    or layout.along.limbs.any(
      limb => box.shafts[limb.shaft].axis == axis and limb.lines.any(line => line.from.x > x)
    )
}
