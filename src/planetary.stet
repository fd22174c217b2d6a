// Draws planetary sets.
part of schematic

// The set's name is above the axis, and the teeth of its sun and its ring are below.
fn draw_set(box: Gearbox, layout: Layout, index: Size, lit: Highlight) -> Html {
  (set, place) = (box.sets[index], layout.along.sets[index])
  (y, wall, rim) = (layout.shaft_y(box, set.sun), layout.tube(set.sun).radius, place.ring_radius())
  away = -place.side.sign
  (label_x, anchor) = (place.x + away * columns.set_label_offset, anchor_toward(away))
  tone = lit.planet_tone(box, index)
  planets = mirrored(up => planet(place.x, y + up * place.pin_radius(), place.planet_radius))
  var parts: List<Html> = [
    part("planet", tone, set.name, [
      svg.stroke(planets, min(tone.line_width, 2.5)),
      svg.label(label_x, y - rim - 8, anchor, set.name),
    ]),
  ]

  // The arrows are above the axis. The carrier's is on the disc that's nearest to the planets.
  disc = limb_of(layout, :carrier(index), :upper).lines.last_where(line => line.from.x == line.to.x)
    else panic("a carrier has a disc")
  on_disc = disc.to.radius + 12 * (disc.from.radius - disc.to.radius).sign()
  for (kind, role, shaft, arrow_x, arrow_radius) in [
    ("sun", Role.sun(index), set.sun, place.x, (wall + place.sun_radius) / 2),
    ("ring", Role.ring(index), set.ring, place.x, rim + 14),
    ("carrier", Role.carrier(index), set.carrier, disc.to.x, on_disc),
  ] {
    look = lit.shafts[shaft]
    own_tone = lit.tone_of(:set(index), look)
    var shapes = limb_shapes(box, layout, role, own_tone)
    if look.direction != 0 {
      shapes.push(arrow(arrow_x, y - arrow_radius, look.direction))
    }

    if role is :sun(_) {
      shapes.push(svg.label(label_x, y + wall + 17, anchor, "{set.sun_teeth}"))
    }

    if role is :ring(_) {
      shapes.push(svg.label(label_x, y + rim + 16, anchor, "{set.ring_teeth}"))
    }

    parts.push(part(kind, own_tone, "{set.name} {kind}", shapes))
  }

  Html.join(parts)
}

// A planet is a loose gear, whose hub clears the carrier's pin at y.
pub fn planet(x: Int, y: Int, radius: Int) -> Text {
  bar = gear_half_width - 1
  mirrored(up => "M{x - 5} {y + up * 5}h10m-5 0V{y + up * (radius - 1)}m{-bar} 0h{2 * bar}")
}
