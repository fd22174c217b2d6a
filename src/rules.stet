// The rules of a schematic, as facts about areas of the page, for claims to refer to. Nothing here
// runs, and it shares no function with the check in layout.stet.
import ./columns { Drum, Tube, collar_width, gear_half_width }
import ./gearbox { Gearbox, Mesh }
import ./layout { Layout }
import ./limbs { Half, Limb, Line, Role }

// A rectangle around an axis, with its edges.
pub spec data Area { left: Int, right: Int, y: Int, radius: Int }

pub spec fn Area.covers(self, x: Int, y: Int) -> Bool {
  @left <= x <= @right and @y - @radius <= y <= @y + @radius
}

pub spec fn Area.is_beside(self, other: Area) -> Bool { @right < other.left or other.right < @left }

pub spec fn Area.misses(self, other: Area) -> Bool {
  @is_beside(other)
    or @y + @radius < other.y - other.radius
    or other.y + other.radius < @y - @radius
}

pub spec fn axis_of(box: Gearbox, shaft: Int) -> Int {
  if 0 <= shaft < box.shafts.size { box.shafts[shaft].axis } else { -1 }
}

pub spec fn shaft_of(box: Gearbox, gear: Int) -> Int {
  if 0 <= gear < box.gears.size { box.gears[gear].shaft } else { -1 }
}

pub spec fn axis_y(box: Gearbox, layout: Layout, shaft: Int) -> Int {
  layout.across.axes.get(axis_of(box, shaft)) else 0
}

pub spec fn tube_area(tube: Tube, y: Int) -> Area {
  Area { left: tube.left, right: tube.right, y, radius: tube.radius }
}

pub spec fn shaft_area(box: Gearbox, layout: Layout, shaft: Int) -> Area {
  place = layout.along.shafts.get(shaft) else return Area { left: 0, right: 0, y: 0, radius: 0 }
  tube_area(place.tube, axis_y(box, layout, shaft))
}

pub spec fn gear_area(box: Gearbox, layout: Layout, gear: Int) -> Area {
  x = if layout.along.gears.get(gear) is some(place) { place.x } else { 0 }
  Area {
    left: x - gear_half_width,
    right: x + gear_half_width,
    y: axis_y(box, layout, shaft_of(box, gear)),
    radius: layout.across.radii.get(gear) else 0,
  }
}

pub spec fn are_meshed(meshes: [Mesh], a: Int, b: Int) -> Bool {
  any mesh in meshes {
    (mesh.a == a and mesh.b == b) or (mesh.a == b and mesh.b == a)
  }
}

// Rule 1. Their rims may meet, but they don't overlap.
pub spec fn meshes_line_up(box: Gearbox, layout: Layout) -> Bool {
  every mesh in box.meshes {
    lines_up(gear_area(box, layout, mesh.a), gear_area(box, layout, mesh.b))
  }
}

pub spec fn lines_up(a: Area, b: Area) -> Bool {
  a.left == b.left and (a.y + a.radius <= b.y - b.radius or b.y + b.radius <= a.y - a.radius)
}

// Rule 2.
pub spec fn only_meshes_touch(box: Gearbox, layout: Layout) -> Bool {
  every a in 0..box.gears.size, b in 0..box.gears.size {
    a == b
      or are_meshed(box.meshes, a, b)
      or gear_area(box, layout, a).misses(gear_area(box, layout, b))
  }
}

// Whether `outer` is a sleeve around `inner`, which sticks out of both its ends.
pub spec fn surrounds(box: Gearbox, layout: Layout, outer: Int, inner: Int) -> Bool {
  (sleeve, core) = (shaft_area(box, layout, outer), shaft_area(box, layout, inner))
  axis_of(box, outer) == axis_of(box, inner)
    and core.radius < sleeve.radius
    and core.left < sleeve.left
    and sleeve.right < core.right
}

// Two shafts on an axis stand end to end, or one is around the other.
pub spec fn share_well(box: Gearbox, layout: Layout, a: Int, b: Int) -> Bool {
  a == b
    or axis_of(box, a) != axis_of(box, b)
    or shaft_area(box, layout, a).is_beside(shaft_area(box, layout, b))
    or surrounds(box, layout, a, b)
    or surrounds(box, layout, b, a)
}

// The start of rule 3. A shaft is hollow just when it has another inside it.
pub spec fn shafts_nest(box: Gearbox, layout: Layout) -> Bool {
  every shaft in 0..box.shafts.size { nests(box, layout, shaft) }
}

pub spec fn nests(box: Gearbox, layout: Layout, shaft: Int) -> Bool {
  area = shaft_area(box, layout, shaft)
  area.left <= area.right
    and area.radius >= 0
    and (area.radius > 0)
      == (any inner in 0..box.shafts.size { surrounds(box, layout, shaft, inner) })
    and (every other in 0..box.shafts.size { share_well(box, layout, shaft, other) })
    and (if box.shafts.get(shaft)?.core is some(core) { surrounds(box, layout, shaft, core) })
}

// The shaft runs from `left` to `right`, and no wider one on its axis reaches in between.
pub spec fn is_bare(box: Gearbox, layout: Layout, shaft: Int, left: Int, right: Int) -> Bool {
  own = shaft_area(box, layout, shaft)
  own.left <= left and right <= own.right and every other in 0..box.shafts.size {
    axis_of(box, other) != axis_of(box, shaft)
      or shaft_area(box, layout, other).radius <= own.radius
      or shaft_area(box, layout, other).is_beside(Area { ..own, left, right })
  }
}

// Part of rule 14. Only a gearbox with a set, a brake or an order line may have its drums broken.
// One with a set or a brake never has plain drums.
pub spec fn drum_style_is_allowed(box: Gearbox, layout: Layout) -> Bool {
  match layout.along.drum_style {
    :plain => box.is_ordinary()
    :breakable => not box.is_ordinary() or box.orders.size > 0
  }
}

// Rule 3 for a gear: it isn't buried, and cuts no other axis's shaft and no plain drum. Breakable
// drums are limbs, which have their own rule below.
pub spec fn gear_is_clear(box: Gearbox, layout: Layout, gear: Int) -> Bool {
  (area, shaft) = (gear_area(box, layout, gear), shaft_of(box, gear))
  area.radius > shaft_area(box, layout, shaft).radius
    and is_bare(box, layout, shaft, area.left, area.right)
    and (every other in 0..box.shafts.size {
      axis_of(box, other) == axis_of(box, shaft) or area.misses(shaft_area(box, layout, other))
    })
    and (layout.along.drum_style is :breakable or every drum in layout.along.drums {
      area.misses(tube_area(drum.tube, axis_y(box, layout, drum.left_shaft)))
    })
}

// The room beside a loose gear in which its clutch slides.
pub spec fn collar_area(box: Gearbox, layout: Layout, gear: Int) -> Area {
  area = gear_area(box, layout, gear)
  if layout.along.gears.get(gear) is some(place) and place.side is :left {
    Area { ..area, left: area.left - collar_width, right: area.left }
  } else {
    Area { ..area, left: area.right, right: area.right + collar_width }
  }
}

pub spec fn stands_on(box: Gearbox, layout: Layout, drum: Drum, a: Int, b: Int) -> Bool {
  ((drum.left_shaft == a and drum.right_shaft == b)
      or (drum.left_shaft == b and drum.right_shaft == a))
    and is_bare(box, layout, drum.left_shaft, drum.tube.left, drum.tube.left)
    and is_bare(box, layout, drum.right_shaft, drum.tube.right, drum.tube.right)
}

// Rule 3 for a clutch: it isn't buried on any shaft that it holds.
pub spec fn clutch_is_clear(box: Gearbox, layout: Layout, clutch: Int) -> Bool {
  if not 0 <= clutch < box.clutches.size { return false }
  match box.clutches[clutch].grip {
    :gear(gear) => {
      area = collar_area(box, layout, gear)
      is_bare(box, layout, shaft_of(box, gear), area.left, area.right)
    }
    :shafts(a, b) => (any drum in layout.along.drums { drum.clutch == clutch })
      and every drum in layout.along.drums {
        drum.clutch != clutch or stands_on(box, layout, drum, a, b)
      }
    :brake(_) => has_limb(layout, :brake(clutch))
  }
}

// Nor is the flange of the input or the output.
pub spec fn clutches_are_clear(box: Gearbox, layout: Layout) -> Bool {
  (every clutch in 0..box.clutches.size { clutch_is_clear(box, layout, clutch) })
    and is_bare(box, layout, box.input, layout.along.input_x, layout.along.input_x)
    and is_bare(box, layout, box.output, layout.along.output_x, layout.along.output_x)
}

// The output's flange faces away from the gears, clutches, sets and brakes on its axis, or right if
// there are none.
pub spec fn output_faces_left(box: Gearbox, layout: Layout) -> Bool {
  (axis, x) = (axis_of(box, box.output), layout.along.output_x)
  (any gear in 0..box.gears.size {
    axis_of(box, shaft_of(box, gear)) == axis and gear_area(box, layout, gear).left > x
  })
    or any drum in layout.along.drums {
      axis_of(box, drum.left_shaft) == axis and drum.tube.left > x
    }
    or any limb in layout.along.limbs {
      axis_of(box, limb.shaft) == axis and any line in limb.lines { line.from.x > x }
    }
}

// Whether all of a shaft is where the engine or the load would be. The input's flange faces left.
pub spec fn is_beyond_a_flange(box: Gearbox, layout: Layout, shaft: Int) -> Bool {
  (area, axis) = (shaft_area(box, layout, shaft), axis_of(box, shaft))
  (axis == axis_of(box, box.input) and area.right <= layout.along.input_x)
    or (axis == axis_of(box, box.output)
      and if output_faces_left(box, layout) {
        area.right <= layout.along.output_x
      } else {
        area.left >= layout.along.output_x
      })
}

// Rule 9.
pub spec fn flanges_are_outermost(box: Gearbox, layout: Layout) -> Bool {
  every shaft in 0..box.shafts.size {
    shaft == box.input or shaft == box.output or not is_beyond_a_flange(box, layout, shaft)
  }
}

// Two lines run together when they're bold, unless there are more pixels than this between them.
// It's stated here and not imported, so that a slip in the code can't change the rule too.
const least_room = 4

// The two strips of the page that something passes through as it turns, above its axis and below
// it, from `near` the axis to `far` from it.
pub spec data Band { left: Int, right: Int, y: Int, near: Int, far: Int }

pub spec fn Area.band(self) -> Band {
  Band { left: @left, right: @right, y: @y, near: 0, far: @radius }
}

// There's room between them even if both are drawn bold.
pub spec fn Band.clears(self, other: Band) -> Bool {
  @right + least_room < other.left
    or other.right + least_room < @left
    or (@y - other.y).abs() > @far + other.far + least_room
    or (@y == other.y and (@far + least_room < other.near or other.far + least_room < @near))
}

pub spec fn line_band(line: Line, y: Int) -> Band {
  Band {
    left: min(line.from.x, line.to.x),
    right: max(line.from.x, line.to.x),
    y,
    near: min(line.from.radius, line.to.radius),
    far: max(line.from.radius, line.to.radius),
  }
}

pub spec fn limb_clears(box: Gearbox, layout: Layout, limb: Limb, band: Band) -> Bool {
  every line in limb.lines {
    line_band(line, axis_y(box, layout, limb.shaft)).clears(band)
  }
}

// On the side of its axis where it's drawn, there's as much room between a limb and this area.
pub spec fn limb_misses(box: Gearbox, layout: Layout, limb: Limb, area: Area) -> Bool {
  every line in limb.lines {
    line_misses(line_band(line, axis_y(box, layout, limb.shaft)), limb.half, area)
  }
}

pub spec fn line_misses(band: Band, half: Half, area: Area) -> Bool {
  (top, bottom) = match half {
    :upper => (band.y - band.far, band.y - band.near)
    :lower => (band.y + band.near, band.y + band.far)
  }

  band.right + least_room < area.left
    or area.right + least_room < band.left
    or bottom + least_room < area.y - area.radius
    or area.y + area.radius + least_room < top
}

pub spec fn has_limb(layout: Layout, role: Role) -> Bool {
  (any limb in layout.along.limbs { limb.role == role and limb.half is :upper })
    and any limb in layout.along.limbs { limb.role == role and limb.half is :lower }
}

// Whether the description puts this limb's member or brake on its shaft, and it ends in the column
// where that's drawn.
pub spec fn serves(box: Gearbox, layout: Layout, limb: Limb) -> Bool {
  last = limb.lines.last() else return false
  tip = line_band(last, 0)
  match limb.role {
    :sun(index) | :ring(index) | :carrier(index) => {
      (some(set), some(place)) =
        (box.sets.get(index), layout.along.sets.get(index)) else return false
      (shaft, radius) = match limb.role {
        :sun(_) => (set.sun, place.sun_radius - 1)
        :carrier(_) => (set.carrier, place.sun_radius + place.planet_radius)
        else => (set.ring, place.sun_radius + 2 * place.planet_radius + 1)
      }

      limb.shaft == shaft and tip.left < place.x < tip.right and tip.near == tip.far == radius
    }
    :brake(clutch) => box.clutches.get(clutch)?.grip == :brake(limb.shaft)
      and any brake in layout.along.brakes {
        brake.clutch == clutch and brake.x == last.to.x and brake.radius == last.to.radius
      }
    :bell(clutch) => any drum in layout.along.drums {
      drum.clutch == clutch and drum.left_shaft == limb.shaft
    }
    :plate(clutch) => any drum in layout.along.drums {
      drum.clutch == clutch and drum.right_shaft == limb.shaft
    }
  }
}

// A line begins on the end of the one before, or carries straight on after a break.
pub spec fn follows(before: Line, after: Line) -> Bool {
  (band, end) = (line_band(after, 0), before.to)
  (band.left <= end.x <= band.right and band.near <= end.radius <= band.far)
    or before.from.radius == end.radius == band.near == band.far
}

// The start of rule 11. A limb stands on the wall of its own shaft, where that's in the open.
pub spec fn is_joined(box: Gearbox, layout: Layout, limb: Limb) -> Bool {
  first = limb.lines.first() else return false
  first.from.radius == shaft_area(box, layout, limb.shaft).radius
    and is_bare(box, layout, limb.shaft, first.from.x, first.from.x)
    and (every at in 1..limb.lines.size { follows(limb.lines[at - 1], limb.lines[at]) })
    and serves(box, layout, limb)
}

pub spec fn set_band(box: Gearbox, layout: Layout, set: Int) -> Band {
  (some(own), some(place)) = (box.sets.get(set), layout.along.sets.get(set))
    else return Band { left: 0, right: 0, y: 0, near: 0, far: 0 }
  Band {
    left: place.x - gear_half_width,
    right: place.x + gear_half_width,
    y: axis_y(box, layout, own.sun),
    near: 0,
    far: place.sun_radius + 2 * place.planet_radius,
  }
}

// The rest of rule 11. It touches no other shaft, no limb of another, no gear, and no set but its
// own.
pub spec fn is_apart(box: Gearbox, layout: Layout, limb: Limb) -> Bool {
  (every shaft in 0..box.shafts.size {
    shaft == limb.shaft or limb_clears(box, layout, limb, shaft_area(box, layout, shaft).band())
  })
    and (every other in layout.along.limbs {
      other.shaft == limb.shaft or every line in other.lines {
        limb_clears(box, layout, limb, line_band(line, axis_y(box, layout, other.shaft)))
      }
    })
    and (every gear in 0..box.gears.size {
      limb_misses(box, layout, limb, gear_area(box, layout, gear))
    })
    and every set in 0..box.sets.size {
      (limb.role is :sun(own) | :ring(own) | :carrier(own) and own == set)
        or limb_clears(box, layout, limb, set_band(box, layout, set))
    }
}

pub spec fn limbs_are_sound(box: Gearbox, layout: Layout) -> Bool {
  (every limb in layout.along.limbs {
    is_joined(box, layout, limb) and is_apart(box, layout, limb)
  })
    and (every set in 0..box.sets.size {
      has_limb(layout, :sun(set))
        and has_limb(layout, :ring(set))
        and has_limb(layout, :carrier(set))
    })
    and (layout.along.drum_style is :plain or every drum in layout.along.drums {
      has_limb(layout, :bell(drum.clutch)) and has_limb(layout, :plate(drum.clutch))
    })
}

// Rule 12. Each gear of an order line is wholly to the left of all those that are named after it.
pub spec fn orders_are_kept(box: Gearbox, layout: Layout) -> Bool {
  every order in box.orders { run_left_to_right(box, layout, order.gears) }
}

pub spec fn run_left_to_right(box: Gearbox, layout: Layout, gears: [Size]) -> Bool {
  every later in 0..gears.size, earlier in 0..later {
    gear_area(box, layout, gears[earlier]).right < gear_area(box, layout, gears[later]).left
  }
}

pub spec fn are_kept(box: Gearbox, layout: Layout) -> Bool {
  meshes_line_up(box, layout)
    and only_meshes_touch(box, layout)
    and shafts_nest(box, layout)
    and (every gear in 0..box.gears.size { gear_is_clear(box, layout, gear) })
    and clutches_are_clear(box, layout)
    and flanges_are_outermost(box, layout)
    and drum_style_is_allowed(box, layout)
    and limbs_are_sound(box, layout)
    and orders_are_kept(box, layout)
}

// What the rules are for, said of single points. No two gears share one, unless they mesh.
pub proof fn no_gears_clash(box: Gearbox, layout: Layout, a: Int, b: Int, x: Int, y: Int) {
  require are_kept(box, layout) and 0 <= a < b < box.gears.size
  require gear_area(box, layout, a).covers(x, y) and gear_area(box, layout, b).covers(x, y)
  claim are_meshed(box.meshes, a, b)
}

// A gear shares a point only with its own shaft, and those that run through that one's hollow.
pub proof fn no_shaft_hits_a_gear(
  box: Gearbox,
  layout: Layout,
  gear: Int,
  shaft: Int,
  x: Int,
  y: Int,
) {
  require are_kept(box, layout) and 0 <= gear < box.gears.size and 0 <= shaft < box.shafts.size
  require gear_area(box, layout, gear).covers(x, y) and shaft_area(box, layout, shaft).covers(x, y)
  claim shaft == shaft_of(box, gear) or surrounds(box, layout, shaft_of(box, gear), shaft)
}

// Nor do the lines of two shafts ever share a point. That holds on whichever side of its axis each
// limb is put, since half a turn takes it to the other.
pub proof fn no_limbs_touch(
  box: Gearbox,
  layout: Layout,
  a: Limb,
  a_half: Half,
  b: Limb,
  b_half: Half,
  x: Int,
  y: Int,
) {
  require are_kept(box, layout)
  require (any limb in layout.along.limbs { limb == a })
    and any limb in layout.along.limbs { limb == b }
  require passes_through(box, layout, Limb { ..a, half: a_half }, x, y)
  require passes_through(box, layout, Limb { ..b, half: b_half }, x, y)
  claim a.shaft == b.shaft
}

// No limb shares a point with a gear, on the side where it's drawn.
pub proof fn no_limb_hits_a_gear(
  box: Gearbox,
  layout: Layout,
  own: Limb,
  gear: Int,
  x: Int,
  y: Int,
) {
  require are_kept(box, layout) and 0 <= gear < box.gears.size
  require any limb in layout.along.limbs { limb == own }
  require passes_through(box, layout, own, x, y)
  claim not gear_area(box, layout, gear).covers(x, y)
}

pub spec fn passes_through(box: Gearbox, layout: Layout, limb: Limb, x: Int, y: Int) -> Bool {
  axis = axis_y(box, layout, limb.shaft)
  radius = match limb.half {
    :upper => axis - y
    :lower => y - axis
  }

  radius >= 0 and any line in limb.lines {
    min(line.from.x, line.to.x) <= x <= max(line.from.x, line.to.x)
      and min(line.from.radius, line.to.radius) <= radius <= max(line.from.radius, line.to.radius)
  }
}
