// Draws planetary sets and brakes.
part of schematic

fn limb_of(layout: Layout, role: Role, half: Half) -> Limb {
  layout.along.limbs.first_where(limb => limb.role == role and limb.half == half)
    else panic("the layout has every limb")
}

// The lines of a role's two limbs, and the dots that fix them to their shaft.
fn limb_shapes(box: Gearbox, layout: Layout, role: Role, tone: Tone) -> List<Html> {
  (upper, lower) = (limb_of(layout, role, :upper), limb_of(layout, role, :lower))
  (foot, y) = (upper.lines[0].from, layout.shaft_y(box, upper.shaft))
  path = limb_path(upper, y) + limb_path(lower, y)
  [svg.stroke(path, tone.line_width)] + dots(foot.x, y, foot.radius)
}

fn limb_path(limb: Limb, y: Int) -> Text {
  up = limb.half.sign
  var path = ""
  for at, line in limb.lines {
    if at == 0 or limb.lines[at - 1].to != line.from {
      path.add("M{line.from.x} {y + up * line.from.radius}")
    }

    path.add(if line.to.x == line.from.x { "V{y + up * line.to.radius}" } else { "H{line.to.x}" })
  }

  path
}

// The set's name is above the axis, and the teeth of its sun and its ring are below.
fn draw_set(box: Gearbox, layout: Layout, index: Size, lit: Highlight) -> Html {
  (set, place) = (box.sets[index], layout.along.sets[index])
  (y, wall, rim) = (layout.shaft_y(box, set.sun), layout.tube(set.sun).radius, place.ring_radius())
  away = -place.side.sign
  (label_x, anchor) = (place.x + away * columns.set_label_offset, anchor_toward(away))
  tone = lit.planet_tone(box, index)
  planets = mirrored(up => planet(place.x, y + up * place.pin_radius(), place.planet_radius))
  var parts: List<Html> = [
    part("planet", tone, set.name, [
      svg.stroke(planets, min(tone.line_width, 2.5)),
      svg.label(label_x, y - rim - 8, anchor, set.name),
    ]),
  ]

  // The arrows are above the axis. The carrier's is on the disc that's nearest to the planets.
  disc = limb_of(layout, :carrier(index), :upper).lines.last_where(line => line.from.x == line.to.x)
    else panic("a carrier has a disc")
  on_disc = disc.to.radius + 12 * (disc.from.radius - disc.to.radius).sign()
  for (kind, role, shaft, arrow_x, arrow_radius) in [
    ("sun", Role.sun(index), set.sun, place.x, (wall + place.sun_radius) / 2),
    ("ring", Role.ring(index), set.ring, place.x, rim + 14),
    ("carrier", Role.carrier(index), set.carrier, disc.to.x, on_disc),
  ] {
    look = lit.shafts[shaft]
    own_tone = lit.tone_of(:set(index), look)
    var shapes = limb_shapes(box, layout, role, own_tone)
    if look.direction != 0 {
      shapes.push(arrow(arrow_x, y - arrow_radius, look.direction))
    }

    if role is :sun(_) {
      shapes.push(svg.label(label_x, y + wall + 17, anchor, "{set.sun_teeth}"))
    }

    if role is :ring(_) {
      shapes.push(svg.label(label_x, y + rim + 16, anchor, "{set.ring_teeth}"))
    }

    parts.push(part(kind, own_tone, "{set.name} {kind}", shapes))
  }

  Html.join(parts)
}

// A planet is a loose gear, whose hub clears the carrier's pin at y.
pub fn planet(x: Int, y: Int, radius: Int) -> Text {
  bar = gear_half_width - 1
  mirrored(up => "M{x - 5} {y + up * 5}h10m-5 0V{y + up * (radius - 1)}m{-bar} 0h{2 * bar}")
}

// A wall at y, which is hatched on the side that `up` points to.
pub fn housing(x: Int, y: Int, up: Int) -> Html {
  (half, depth) = (columns.housing_half_width, limbs.housing_depth)
  hatches = List.filled_by(5, at => "M{x - half + 1 + 5 * at} {y}l{depth} {up * depth}").join("")
  Html.join([svg.stroke("M{x - half} {y}h{2 * half}", 2.0), svg.stroke(hatches, 1.0)])
}

// A brake is a disc on its shaft, whose pads press on the housing to engage.
fn draw_brake(box: Gearbox, layout: Layout, brake: BrakePlace, lit: Highlight) -> Html {
  (x, y, wall) = (brake.x, layout.shaft_y(box, brake.shaft), brake.radius + limbs.pad_depth)
  tone = lit.tone_of(:clutch(brake.clutch), lit.shafts[brake.shaft])
  is_engaged = lit.engaged.has(brake.clutch)
  outer = wall - if is_engaged { 0 } else { 4 }
  name = box.clutches[brake.clutch].name
  pads =
    [-1, 1].map(up => svg.block(x - 8, y + up * outer, x + 8, y + up * brake.radius, is_engaged))
  label = svg.label(x, y - wall - limbs.housing_depth - 4, :middle, name)
  Html.join([
    part("housing", :plain, name, [-1, 1].map(up => housing(x, y + up * wall, up))),
    part(
      "brake",
      tone,
      name,
      limb_shapes(box, layout, :brake(brake.clutch), tone) + pads + [label],
    ),
  ])
}
