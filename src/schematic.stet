// Draws one copy of a gearbox as a stick diagram.
part planetary

import markup
import ./columns { BrakePlace, Drum, Side, gear_half_width }
import ./gearbox { Gearbox }
import ./highlight { Highlight, Look, Tone }
import ./layout { Layout }
import ./limbs { Half, Limb, Role }
import ./svg { Anchor }

pub fn draw(box: Gearbox, layout: Layout, lit: Highlight) -> Html {
  var parts = List<Html>()
  for shaft, look in lit.shafts { parts.push(draw_shaft(box, layout, shaft, look.tone)) }
  parts.push(draw_terminal(box, layout, "IN", box.input, layout.along.input_x, lit.terminals.0))
  parts.push(draw_terminal(box, layout, "OUT", box.output, layout.along.output_x, lit.terminals.1))
  for index, mesh in box.meshes {
    tone = lit.tone_of(:mesh(index), lit.gears[mesh.a])
    if draw_open_mesh(box, layout, index, tone) is some(tie) { parts.push(tie) }
  }

  for gear, look in lit.gears { parts.push(draw_gear(box, layout, gear, look)) }
  for index, clutch in box.clutches {
    if clutch.grip is :gear(gear) { parts.push(draw_collar(box, layout, index, gear, lit)) }
  }

  for drum in layout.along.drums { parts.push(draw_drum(box, layout, drum, lit)) }
  for set in 0..box.sets.size { parts.push(draw_set(box, layout, set, lit)) }
  for brake in layout.along.brakes { parts.push(draw_brake(box, layout, brake, lit)) }

  // These go on top, so that the route isn't broken by the open clutches that it passes through.
  for shaft, stretches in lit.stretches {
    for (left, right) in stretches {
      path = walls(layout.shaft_y(box, shaft), layout.tube(shaft).radius, left, right)
      line = svg.stroke(path, lit.route_tone.line_width)
      parts.push(part("stretch", lit.route_tone, box.shafts[shaft].name, [line]))
    }
  }

  Html.join(parts)
}

fn part(kind: Str, tone: Tone, title: Str, shapes: [Html]) -> Html {
  svg.group("{kind} {tone.name}", tone.color, title, shapes)
}

// An arrowhead that points up for a part that turns with the input, and down for one against it.
pub fn arrow(x: Int, y: Int, direction: Int) -> Html {
  svg.solid("M{x} {y - 4 * direction}l5 {8 * direction}h-10Z")
}

// The drawing is a section, so nearly everything appears both above its axis and below it. The
// function is given -1 for above, and 1 for below.
fn mirrored(half: fn(Int) -> Text) -> Text { half(-1) + half(1) }

fn walls(y: Int, radius: Int, left: Int, right: Int) -> Text {
  if radius == 0 {
    "M{left} {y}H{right}"
  } else {
    mirrored(up => "M{left} {y + up * radius}H{right}")
  }
}

pub fn bearing(x: Int, y: Int) -> Html {
  svg.stroke(mirrored(up => "M{x - 5} {y + up * 9}v{-up * 5}h10v{up * 5}"), 1.2)
}

fn draw_shaft(box: Gearbox, layout: Layout, shaft: Size, tone: Tone) -> Html {
  place = layout.along.shafts[shaft]
  (tube, y) = (place.tube, layout.shaft_y(box, shaft))
  width = min(tone.line_width, Tone.plain.line_width)  // Only stretches on the route are bold.
  var shapes: List<Html> = [svg.stroke(walls(y, tube.radius, tube.left, tube.right), width)]
  if tube.radius > 0 {
    for x in [tube.left, tube.right] {
      shapes.push(svg.stroke(mirrored(up => "M{x} {y + up * (tube.radius - 3)}v{up * 4}"), width))
    }
  }

  for x in place.bearings { shapes.push(bearing(x, y)) }

  name = box.shafts[shaft].name
  if place.name_x is some(x) {
    shapes.push(svg.bold_label(x, y - tube.radius - 6, :start, name))
  }

  part("shaft", tone, name, shapes)
}

// The flange by which power comes in or goes out.
fn draw_terminal(box: Gearbox, layout: Layout, word: Str, shaft: Size, x: Int, look: Look) -> Html {
  (wall, y) = (layout.tube(shaft).radius, layout.shaft_y(box, shaft))
  sense = if look.direction > 0 { "↑" } else if look.direction < 0 { "↓" } else { "" }
  part("terminal", look.tone, word, [
    svg.stroke(mirrored(up => "M{x} {y + up * wall}v{up * 8}"), 5.0),
    svg.label(x, y - wall - 12, :middle, word + sense),
    svg.bold_label(x, y + wall + 20, :middle, box.shafts[shaft].name),
  ])
}

// Two gears that mesh but can't be drawn touching are tied by a dashed line, which goes around any
// gears between them.
fn draw_open_mesh(box: Gearbox, layout: Layout, index: Size, tone: Tone) -> Html? {
  mesh = box.meshes[index]
  (a, b) = (layout.stick(box, mesh.a), layout.stick(box, mesh.b))
  if a.gap_to(b) == 0 { return none }
  (upper, lower) = if a.y < b.y { (a, b) } else { (b, a) }
  (from, to) = (upper.y + upper.radius - 1, lower.y - lower.radius + 1)
  path = if layout.along.lanes[index] is some(lane) {
    // A detour leaves each gear from inside its rim, where no other gear could be meant.
    x = a.x + lane.sign * (columns.lane_offset + lane.extra)
    "M{a.x} {from - 5}H{x}V{to + 5}H{a.x}"
  } else {
    "M{a.x} {from}V{to}"
  }

  title = "{box.gears[mesh.a].name} meshes with {box.gears[mesh.b].name}"
  part("tie", tone, title, [svg.dashes(path, 0.75 * tone.line_width)])
}

fn anchor_toward(sign: Int) -> Anchor {
  if sign < 0 { :end } else { :start }
}

fn dots(x: Int, y: Int, wall: Int) -> List<Html> {
  if wall == 0 { [svg.dot(x, y, 4.0)] } else { [-1, 1].map(up => svg.dot(x, y + up * wall, 3.2)) }
}

// A fixed gear is joined to its shaft with a dot, and a loose one rides on a hub that clears it.
fn draw_gear(box: Gearbox, layout: Layout, index: Size, look: Look) -> Html {
  gear = box.gears[index]
  stick = layout.stick(box, index)
  (x, y, wall) = (stick.x, stick.y, layout.tube(gear.shaft).radius)
  hub = if gear.is_loose { wall + 5 } else { wall }

  // The bars are drawn a pixel inside the rim, so that those of two gears that mesh just meet.
  (rim, bar) = (stick.radius - 1, gear_half_width - 1)
  halves = mirrored(up => "M{x} {y + up * hub}V{y + up * rim}m{-bar} 0h{2 * bar}")
  var shapes: List<Html> = [svg.stroke(halves, look.tone.line_width)]
  if look.direction != 0 { shapes.push(arrow(x, y - (hub + rim) / 2, look.direction)) }

  if gear.is_loose {
    shapes.push(svg.stroke(walls(y, hub, x - gear_half_width, x + gear_half_width), 2.0))
  } else {
    shapes.append(dots(x, y, wall))
  }

  away = -layout.along.gears[index].side.sign
  label_x = layout.along.gears[index].label_x(away)
  shapes.push(svg.label(label_x, y - wall - 8, anchor_toward(away), gear.name))
  shapes.push(svg.label(label_x, y + wall + 16, anchor_toward(away), "{gear.teeth}"))
  part("gear", look.tone, gear.name, shapes)
}

// A loose gear's clutch is a collar on the shaft beside it, which slides up to the hub to engage.
fn draw_collar(box: Gearbox, layout: Layout, clutch: Size, gear: Size, lit: Highlight) -> Html {
  (x, y) = (layout.stick(box, gear).x, layout.stick(box, gear).y)
  sign = layout.along.gears[gear].side.sign
  shaft = box.gears[gear].shaft
  wall = layout.tube(shaft).radius
  is_engaged = lit.engaged.has(clutch)
  near = x + sign * (gear_half_width + if is_engaged { 0 } else { 7 })
  name = box.clutches[clutch].name
  var shapes = [-1, 1].map(
    up => svg.block(near, y + up * wall, near + sign * 10, y + up * (wall + 8), is_engaged)
  )
  label_x = layout.along.gears[gear].label_x(sign)
  shapes.push(svg.label(label_x, y - wall - 12, anchor_toward(sign), name))
  part("clutch", lit.tone_of(:clutch(clutch), lit.shafts[shaft]), name, shapes)
}

// A clutch between shafts is a drum on the left one, whose pads grip a plate on the right one.
fn draw_drum(box: Gearbox, layout: Layout, drum: Drum, lit: Highlight) -> Html {
  (tube, y) = (drum.tube, layout.shaft_y(box, drum.left_shaft))
  tone = lit.tone_of(:clutch(drum.clutch), lit.shafts[drum.left_shaft])
  is_engaged = lit.engaged.has(drum.clutch)
  (outer, inner) = (tube.radius - if is_engaged { 0 } else { 4 }, tube.radius - limbs.pad_depth)
  name = box.clutches[drum.clutch].name
  label = svg.label(tube.left, y - tube.radius - 4, :start, name)
  pads = [-1, 1].map(
    up => svg.block(tube.right - 5, y + up * outer, tube.right + 5, y + up * inner, is_engaged)
  )

  match layout.along.drum_style {
    :plain => {
      bell = Half.all.map(half => limb_path(limbs.bell(layout.along, drum, half), y))
      plate = Half.all.map(half => limb_path(limbs.plate(layout.along, drum, half), y))
      part(
        "clutch",
        tone,
        name,
        [svg.stroke((bell + plate).join(""), tone.line_width), label] + pads,
      )
    }
    :breakable => {
      // One of the two shafts may be held while the other turns, so the plate has its own tone.
      plate_tone = lit.tone_of(:clutch(drum.clutch), lit.shafts[drum.right_shaft])
      plate = limb_shapes(box, layout, :plate(drum.clutch), plate_tone)
      bell = limb_shapes(box, layout, :bell(drum.clutch), tone)
      Html.join([
        part("plate", plate_tone, name, plate),
        part("clutch", tone, name, bell + [label] + pads),
      ])
    }
  }
}
