// Draws one copy of a gearbox as a stick diagram.
import markup
import ./columns { Drum, Side, gear_half_width }
import ./gearbox { Gearbox }
import ./layout { Layout }
import ./svg { Anchor }

const ink: Literal = "#1f2933"

pub fn draw(box: Gearbox, layout: Layout) -> Html {
  var parts = List<Html>()

  for shaft in 0..box.shafts.size { parts.push(draw_shaft(box, layout, shaft)) }
  parts.push(draw_terminal(box, layout, "IN", box.input, layout.along.input_x))
  parts.push(draw_terminal(box, layout, "OUT", box.output, layout.along.output_x))
  for mesh in 0..box.meshes.size {
    if draw_open_mesh(box, layout, mesh) is some(tie) { parts.push(tie) }
  }

  for gear in 0..box.gears.size { parts.push(draw_gear(box, layout, gear)) }
  for index, clutch in box.clutches {
    if clutch.grip is :gear(gear) { parts.push(draw_collar(box, layout, index, gear)) }
  }

  for drum in layout.along.drums { parts.push(draw_drum(box, layout, drum)) }
  Html.join(parts)
}

// The drawing is a section, so nearly everything appears both above its axis and below it. The
// function is given -1 for above, and 1 for below.
fn mirrored(half: fn(Int) -> Text) -> Text { half(-1) + half(1) }

fn walls(y: Int, radius: Int, left: Int, right: Int) -> Text {
  if radius == 0 {
    "M{left} {y}H{right}"
  } else {
    mirrored(up => "M{left} {y + up * radius}H{right}")
  }
}

fn draw_shaft(box: Gearbox, layout: Layout, shaft: Size) -> Html {
  place = layout.along.shafts[shaft]
  (tube, y) = (place.tube, layout.shaft_y(box, shaft))
  var shapes: List<Html> = [svg.stroke(walls(y, tube.radius, tube.left, tube.right), 2.0)]
  if tube.radius > 0 {
    lips = mirrored(
      up => "M{tube.left} {y + up * (tube.radius - 3)}v{up * 4}M{tube.right} {y + up * (tube.radius - 3)}v{up * 4}"
    )
    shapes.push(svg.stroke(lips, 2.0))
  }

  for x in place.bearings {
    shapes.push(svg.stroke(mirrored(up => "M{x - 5} {y + up * 9}v{-up * 5}h10v{up * 5}"), 1.2))
  }

  name = box.shafts[shaft].name
  if place.name_x is some(x) {
    shapes.push(svg.bold_label(x, y - tube.radius - 6, :start, name))
  }

  svg.group("shaft", ink, name, shapes)
}

// The flange by which power comes in or goes out.
fn draw_terminal(box: Gearbox, layout: Layout, word: Str, shaft: Size, x: Int) -> Html {
  (wall, y) = (layout.tube(shaft).radius, layout.shaft_y(box, shaft))
  svg.group("terminal", ink, word, [
    svg.stroke(mirrored(up => "M{x} {y + up * wall}v{up * 8}"), 5.0),
    svg.label(x, y - wall - 12, :middle, word),
    svg.bold_label(x, y + wall + 20, :middle, box.shafts[shaft].name),
  ])
}

// Two gears that mesh but can't be drawn touching are tied by a dashed line, which bends around any
// gears between them.
fn draw_open_mesh(box: Gearbox, layout: Layout, index: Size) -> Html? {
  mesh = box.meshes[index]
  (a, b) = (layout.stick(box, mesh.a), layout.stick(box, mesh.b))
  if a.gap_to(b) == 0 { return none }
  (upper, lower) = if a.y < b.y { (a, b) } else { (b, a) }
  (from, to) = (upper.y + upper.radius - 1, lower.y - lower.radius + 1)
  is_blocked = List
    .filled_by(box.gears.size, gear => layout.stick(box, gear))
    .any(other => other.x == a.x and from < other.y < to)
  (edge, bend) = (a.x + gear_half_width - 1, a.x + gear_half_width + 12)
  path = if is_blocked {
    "M{edge} {from}C{bend} {from} {bend} {to} {edge} {to}"
  } else {
    "M{a.x} {from}V{to}"
  }

  title = "{box.gears[mesh.a].name} meshes with {box.gears[mesh.b].name}"
  svg.group("tie", ink, title, [svg.dashes(path, 1.5)])
}

fn anchor_toward(sign: Int) -> Anchor {
  if sign < 0 { :end } else { :start }
}

// A fixed gear is joined to its shaft with a dot, and a loose one rides on a hub that clears it.
fn draw_gear(box: Gearbox, layout: Layout, index: Size) -> Html {
  gear = box.gears[index]
  stick = layout.stick(box, index)
  (x, y, wall) = (stick.x, stick.y, layout.tube(gear.shaft).radius)
  hub = if gear.is_loose { wall + 5 } else { wall }

  // The bars are drawn a pixel inside the rim, so that those of two gears that mesh just meet.
  (rim, bar) = (stick.radius - 1, gear_half_width - 1)
  var shapes: List<Html> = [
    svg.stroke(mirrored(up => "M{x} {y + up * hub}V{y + up * rim}m{-bar} 0h{2 * bar}"), 2.0),
  ]

  if gear.is_loose {
    shapes.push(svg.stroke(walls(y, hub, x - gear_half_width, x + gear_half_width), 2.0))
  } else if wall == 0 {
    shapes.push(svg.dot(x, y, 4.0))
  } else {
    for up in [-1, 1] { shapes.push(svg.dot(x, y + up * wall, 3.2)) }
  }

  away = -layout.along.gears[index].side.sign
  label_x = x + away * (gear_half_width + 2)
  shapes.push(svg.label(label_x, y - wall - 8, anchor_toward(away), gear.name))
  shapes.push(svg.label(label_x, y + wall + 16, anchor_toward(away), "{gear.teeth}"))
  svg.group("gear", ink, gear.name, shapes)
}

// A loose gear's clutch is a collar on the shaft beside it.
fn draw_collar(box: Gearbox, layout: Layout, clutch: Size, gear: Size) -> Html {
  stick = layout.stick(box, gear)
  sign = layout.along.gears[gear].side.sign
  half = layout.tube(box.gears[gear].shaft).radius + 8
  near = stick.x + sign * (gear_half_width + 7)
  name = box.clutches[clutch].name
  svg.group("clutch", ink, name, [
    svg.block(near, stick.y - half, near + sign * 10, stick.y + half, is_filled: false),
    svg.label(
      stick.x + sign * (gear_half_width + 4),
      stick.y - half - 4,
      anchor_toward(sign),
      name,
    ),
  ])
}

// A clutch between shafts is a drum on the left one, whose pads grip a plate on the right one.
fn draw_drum(box: Gearbox, layout: Layout, drum: Drum) -> Html {
  (tube, y) = (drum.tube, layout.shaft_y(box, drum.left_shaft))
  left_wall = layout.tube(drum.left_shaft).radius
  right_wall = layout.tube(drum.right_shaft).radius
  name = box.clutches[drum.clutch].name
  var shapes: List<Html> = [
    svg.stroke(
      mirrored(up => "M{tube.left} {y + up * left_wall}V{y + up * tube.radius}H{tube.right + 5}"),
      2.0,
    ),
    svg.stroke(
      mirrored(up => "M{tube.right} {y + up * right_wall}V{y + up * (tube.radius - 10)}"),
      2.0,
    ),
    svg.label(tube.left, y - tube.radius - 4, :start, name),
  ]

  for up in [-1, 1] {
    (outer, inner) = (y + up * (tube.radius - 3), y + up * (tube.radius - 10))
    shapes.push(svg.block(tube.right - 5, outer, tube.right + 5, inner, is_filled: false))
  }

  svg.group("clutch", ink, name, shapes)
}
