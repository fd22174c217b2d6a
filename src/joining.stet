// Checks that each limb is joined to its own shaft, and touches nothing of another.
part of layout

// What something covers on both sides of the axis at y.
type Extent { left: Int, right: Int, y: Int, near: Int, far: Int }

fn Extent.of(line: Line, y: Int) -> Extent {
  (from, to) = (line.from, line.to)
  Extent {
    left: min(from.x, to.x),
    right: max(from.x, to.x),
    y,
    near: min(from.radius, to.radius),
    far: max(from.radius, to.radius),
  }
}

fn Extent.of_wheel(x: Int, y: Int, radius: Int) -> Extent {
  Extent { left: x - gear_half_width, right: x + gear_half_width, y, near: 0, far: radius }
}

fn Extent.touches(self, other: Extent) -> Bool {
  @left <= other.right + pen_room
    and other.left <= @right + pen_room
    and (@y - other.y).abs() <= @far + other.far + pen_room
    and (@y != other.y or (@near <= other.far + pen_room and other.near <= @far + pen_room))
}

// The two are measured outward from the same axis, on the same side of it.
fn Extent.overlaps(self, other: Extent) -> Bool {
  @left <= other.right + pen_room
    and other.left <= @right + pen_room
    and @near <= other.far + pen_room
    and other.near <= @far + pen_room
}

spec fn Extent.band(self) -> rules.Band {
  rules.Band { left: @left, right: @right, y: @y, near: @near, far: @far }
}

fn touches(box: Gearbox, layout: Layout, limb: Limb, other: Extent) -> Bool {
  claim result == not rules.limb_clears(box, layout, limb, other.band())

  y = layout.shaft_y(box, limb.shaft)
  limb.lines.any(line => Extent.of(line, y).touches(other))
}

// A gear may pass through a gap in one half of a drum while the other half is whole.
fn touches_gear(box: Gearbox, layout: Layout, limb: Limb, stick: Stick) -> Bool {
  claim result == not rules.limb_misses(box, layout, limb, stick.area())

  y = layout.shaft_y(box, limb.shaft)
  outward = if limb.half is :upper { y - stick.y } else { stick.y - y }
  gear = Extent {
    left: stick.x - gear_half_width,
    right: stick.x + gear_half_width,
    y,
    near: outward - stick.radius,
    far: outward + stick.radius,
  }

  limb.lines.any(line => Extent.of(line, y).overlaps(gear))
}

fn has_limb(layout: Layout, role: Role) -> Bool {
  layout.along.limbs.any(limb => limb.role == role and limb.half is :upper)
    and layout.along.limbs.any(limb => limb.role == role and limb.half is :lower)
}

fn limbs_are_sound(box: Gearbox, layout: Layout) -> Bool {
  claim result == rules.limbs_are_sound(box, layout)

  for set in 0..box.sets.size {
    if not (has_limb(layout, :sun(set))
        and has_limb(layout, :ring(set))
        and has_limb(layout, :carrier(set))) {
      return false
    }
  }

  has_drums = layout.along.drum_style is :plain
    or layout.along.drums.all(
      drum => has_limb(layout, :bell(drum.clutch)) and has_limb(layout, :plate(drum.clutch))
    )
  has_drums
    and layout.along.limbs.all(limb => is_joined(box, layout, limb) and is_apart(box, layout, limb))
}

fn is_joined(box: Gearbox, layout: Layout, limb: Limb) -> Bool {
  claim result == rules.is_joined(box, layout, limb)

  foot = limb.lines.first()?.from else return false
  for at in 1..limb.lines.size {
    (before, next) = (limb.lines[at - 1], Extent.of(limb.lines[at], 0))
    meets = next.left <= before.to.x <= next.right and next.near <= before.to.radius <= next.far
    is_break = before.from.radius == before.to.radius == next.near == next.far
    if not (meets or is_break) { return false }
  }

  foot.radius == layout.tube(limb.shaft).radius
    and is_exposed(box, layout, limb.shaft, foot.x, foot.x)
    and serves(box, layout, limb)
}

// Whether it's on the shaft that its role calls for, and ends where that is drawn.
fn serves(box: Gearbox, layout: Layout, limb: Limb) -> Bool {
  claim result == rules.serves(box, layout, limb)

  last = limb.lines.last() else return false
  along = layout.along
  match limb.role {
    :sun(set) => limb.shaft == box.sets[set].sun
      and crosses(last, along.sets[set].x, along.sets[set].sun_radius - 1)
    :ring(set) => limb.shaft == box.sets[set].ring
      and crosses(last, along.sets[set].x, along.sets[set].ring_radius() + 1)
    :carrier(set) => limb.shaft == box.sets[set].carrier
      and crosses(last, along.sets[set].x, along.sets[set].pin_radius())
    :brake(clutch) => box.clutches[clutch].grip == :brake(limb.shaft)
      and along.brakes.any(
        brake => brake.clutch == clutch and brake.x == last.to.x and brake.radius == last.to.radius
      )
    :bell(clutch) =>
      along.drums.any(drum => drum.clutch == clutch and drum.left_shaft == limb.shaft)
    :plate(clutch) =>
      along.drums.any(drum => drum.clutch == clutch and drum.right_shaft == limb.shaft)
  }
}

fn crosses(line: Line, x: Int, radius: Int) -> Bool {
  line.from.radius == line.to.radius == radius
    and min(line.from.x, line.to.x) < x < max(line.from.x, line.to.x)
}

fn is_apart(box: Gearbox, layout: Layout, limb: Limb) -> Bool {
  claim result == rules.is_apart(box, layout, limb)

  for shaft in 0..box.shafts.size {
    (tube, y) = (layout.tube(shaft), layout.shaft_y(box, shaft))
    extent = Extent { left: tube.left, right: tube.right, y, near: 0, far: tube.radius }
    if shaft != limb.shaft and touches(box, layout, limb, extent) { return false }
  }

  for other in layout.along.limbs {
    if other.shaft == limb.shaft { continue }
    y = layout.shaft_y(box, other.shaft)
    if other.lines.any(line => touches(box, layout, limb, Extent.of(line, y))) { return false }
  }

  for gear in 0..box.gears.size {
    if touches_gear(box, layout, limb, layout.stick(box, gear)) { return false }
  }

  for index, set in box.sets {
    if limb.role is :sun(own) | :ring(own) | :carrier(own) and own == index { continue }
    place = layout.along.sets[index]
    extent = Extent.of_wheel(place.x, layout.shaft_y(box, set.sun), place.ring_radius())
    if touches(box, layout, limb, extent) { return false }
  }

  true
}
