// Checks that each limb is joined to its own shaft, and touches nothing of another.
part of layout

// An area of the page.
type Rectangle { left: Int, right: Int, top: Int, bottom: Int }

// Whether the two would run together if they were drawn bold.
fn Rectangle.touches(self, other: Rectangle) -> Bool {
  @left <= other.right + pen_room
    and other.left <= @right + pen_room
    and @top <= other.bottom + pen_room
    and other.top <= @bottom + pen_room
}

// The space that something passes through as it turns around the axis at y, from `near` that axis
// to `far` from it.
type Sweep { left: Int, right: Int, y: Int, near: Int, far: Int }

fn Sweep.of_line(line: Line, y: Int) -> Sweep {
  (from, to) = (line.from, line.to)
  Sweep {
    left: min(from.x, to.x),
    right: max(from.x, to.x),
    y,
    near: min(from.radius, to.radius),
    far: max(from.radius, to.radius),
  }
}

fn Sweep.of_wheel(x: Int, y: Int, radius: Int) -> Sweep {
  Sweep { left: x - gear_half_width, right: x + gear_half_width, y, near: 0, far: radius }
}

// Where it meets the page on one side of its axis.
fn Sweep.section(self, half: Half) -> Rectangle {
  match half {
    :upper => Rectangle { left: @left, right: @right, top: @y - @far, bottom: @y - @near }
    :lower => Rectangle { left: @left, right: @right, top: @y + @near, bottom: @y + @far }
  }
}

// Both sides of its axis, and all that's between them.
fn Sweep.outline(self) -> Rectangle {
  Rectangle { left: @left, right: @right, top: @y - @far, bottom: @y + @far }
}

// One may turn inside the other only if they share an axis, and then either side shows that.
fn Sweep.hits(self, other: Sweep) -> Bool {
  @outline().touches(other.outline())
    and (@y != other.y or @section(:upper).touches(other.section(:upper)))
}

spec fn Sweep.band(self) -> rules.Band {
  rules.Band { left: @left, right: @right, y: @y, near: @near, far: @far }
}

fn hits(box: Gearbox, layout: Layout, limb: Limb, other: Sweep) -> Bool {
  claim result == not rules.limb_clears(box, layout, limb, other.band())

  y = layout.shaft_y(box, limb.shaft)
  limb.lines.any(line => Sweep.of_line(line, y).hits(other))
}

// A gear may pass through a gap in one half of a drum while the other half is whole. So it only has
// to miss each limb where that's drawn.
fn touches_gear(box: Gearbox, layout: Layout, limb: Limb, stick: Stick) -> Bool {
  claim result == not rules.limb_misses(box, layout, limb, stick.area())

  y = layout.shaft_y(box, limb.shaft)
  gear = Sweep.of_wheel(stick.x, stick.y, stick.radius).outline()
  limb.lines.any(line => Sweep.of_line(line, y).section(limb.half).touches(gear))
}

fn has_limb(layout: Layout, role: Role) -> Bool {
  layout.along.limbs.any(limb => limb.role == role and limb.half is :upper)
    and layout.along.limbs.any(limb => limb.role == role and limb.half is :lower)
}

fn limbs_are_sound(box: Gearbox, layout: Layout) -> Bool {
  claim result == rules.limbs_are_sound(box, layout)

  for set in 0..box.sets.size {
    if not (has_limb(layout, :sun(set))
        and has_limb(layout, :ring(set))
        and has_limb(layout, :carrier(set))) {
      return false
    }
  }

  has_drums = layout.along.drum_style is :plain
    or layout.along.drums.all(
      drum => has_limb(layout, :bell(drum.clutch)) and has_limb(layout, :plate(drum.clutch))
    )
  has_drums
    and layout.along.limbs.all(limb => is_joined(box, layout, limb) and is_apart(box, layout, limb))
}

fn is_joined(box: Gearbox, layout: Layout, limb: Limb) -> Bool {
  claim result == rules.is_joined(box, layout, limb)

  foot = limb.lines.first()?.from else return false
  for at in 1..limb.lines.size {
    (before, next) = (limb.lines[at - 1], Sweep.of_line(limb.lines[at], 0))
    meets = next.left <= before.to.x <= next.right and next.near <= before.to.radius <= next.far
    is_break = before.from.radius == before.to.radius == next.near == next.far
    if not (meets or is_break) { return false }
  }

  foot.radius == layout.tube(limb.shaft).radius
    and is_exposed(box, layout, limb.shaft, foot.x, foot.x)
    and serves(box, layout, limb)
}

// Whether it's on the shaft that its role calls for, and ends where that is drawn.
fn serves(box: Gearbox, layout: Layout, limb: Limb) -> Bool {
  claim result == rules.serves(box, layout, limb)

  last = limb.lines.last() else return false
  along = layout.along
  match limb.role {
    :sun(set) => limb.shaft == box.sets[set].sun
      and crosses(last, along.sets[set].x, along.sets[set].sun_radius - 1)
    :ring(set) => limb.shaft == box.sets[set].ring
      and crosses(last, along.sets[set].x, along.sets[set].ring_radius() + 1)
    :carrier(set) => limb.shaft == box.sets[set].carrier
      and crosses(last, along.sets[set].x, along.sets[set].pin_radius())
    :brake(clutch) => box.clutches[clutch].grip == :brake(limb.shaft)
      and along.brakes.any(
        brake => brake.clutch == clutch and brake.x == last.to.x and brake.radius == last.to.radius
      )
    :bell(clutch) =>
      along.drums.any(drum => drum.clutch == clutch and drum.left_shaft == limb.shaft)
    :plate(clutch) =>
      along.drums.any(drum => drum.clutch == clutch and drum.right_shaft == limb.shaft)
  }
}

fn crosses(line: Line, x: Int, radius: Int) -> Bool {
  line.from.radius == line.to.radius == radius
    and min(line.from.x, line.to.x) < x < max(line.from.x, line.to.x)
}

fn is_apart(box: Gearbox, layout: Layout, limb: Limb) -> Bool {
  claim result == rules.is_apart(box, layout, limb)

  for shaft in 0..box.shafts.size {
    (tube, y) = (layout.tube(shaft), layout.shaft_y(box, shaft))
    sweep = Sweep { left: tube.left, right: tube.right, y, near: 0, far: tube.radius }
    if shaft != limb.shaft and hits(box, layout, limb, sweep) { return false }
  }

  for other in layout.along.limbs {
    if other.shaft == limb.shaft { continue }
    y = layout.shaft_y(box, other.shaft)
    if other.lines.any(line => hits(box, layout, limb, Sweep.of_line(line, y))) { return false }
  }

  for gear in 0..box.gears.size {
    if touches_gear(box, layout, limb, layout.stick(box, gear)) { return false }
  }

  for index, set in box.sets {
    if limb.role is :sun(own) | :ring(own) | :carrier(own) and own == index { continue }
    place = layout.along.sets[index]
    sweep = Sweep.of_wheel(place.x, layout.shaft_y(box, set.sun), place.ring_radius())
    if hits(box, layout, limb, sweep) { return false }
  }

  true
}
