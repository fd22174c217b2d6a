// Draws one copy of a gearbox as a stick diagram.
part clutches, planetary

import markup
import ./columns { BrakePlace, Drum, Side, gear_half_width }
import ./gearbox { Gearbox }
import ./highlight { Highlight, Look, Tone }
import ./layout { Layout }
import ./limbs { Half, Limb, Role }
import ./svg { Anchor }

pub fn draw(box: Gearbox, layout: Layout, lit: Highlight) -> Html {
  var parts = List<Html>()
  for shaft, look in lit.shafts { parts.push(draw_shaft(box, layout, shaft, look.tone)) }
  parts.push(draw_terminal(box, layout, "IN", box.input, layout.along.input_x, lit.terminals.0))
  parts.push(draw_terminal(box, layout, "OUT", box.output, layout.along.output_x, lit.terminals.1))
  for index, mesh in box.meshes {
    tone = lit.tone_of(:mesh(index), lit.gears[mesh.a])
    if draw_open_mesh(box, layout, index, tone) is some(tie) { parts.push(tie) }
  }

  for gear, look in lit.gears { parts.push(draw_gear(box, layout, gear, look)) }
  for index, clutch in box.clutches {
    if clutch.grip is :gear(gear) { parts.push(draw_collar(box, layout, index, gear, lit)) }
  }

  for drum in layout.along.drums { parts.push(draw_drum(box, layout, drum, lit)) }
  for set in 0..box.sets.size { parts.push(draw_set(box, layout, set, lit)) }
  for brake in layout.along.brakes { parts.push(draw_brake(box, layout, brake, lit)) }

  // These go on top, so that the route isn't broken by the open clutches that it passes through.
  for shaft, stretches in lit.stretches {
    for (left, right) in stretches {
      path = walls(layout.shaft_y(box, shaft), layout.tube(shaft).radius, left, right)
      line = svg.stroke(path, lit.route_tone.line_width)
      parts.push(part("stretch", lit.route_tone, box.shafts[shaft].name, [line]))
    }
  }

  Html.join(parts)
}

fn part(kind: Str, tone: Tone, title: Str, shapes: [Html]) -> Html {
  svg.group("{kind} {tone.name}", tone.color, title, shapes)
}

// An arrowhead that points up for a part that turns with the input, and down for one against it.
pub fn arrow(x: Int, y: Int, direction: Int) -> Html {
  svg.solid("M{x} {y - 4 * direction}l5 {8 * direction}h-10Z")
}

// The drawing is a section, so nearly everything appears both above its axis and below it. The
// function is given -1 for above, and 1 for below.
fn mirrored(half: fn(Int) -> Text) -> Text { half(-1) + half(1) }

fn walls(y: Int, radius: Int, left: Int, right: Int) -> Text {
  if radius == 0 {
    "M{left} {y}H{right}"
  } else {
    mirrored(up => "M{left} {y + up * radius}H{right}")
  }
}

pub fn bearing(x: Int, y: Int) -> Html {
  svg.stroke(mirrored(up => "M{x - 5} {y + up * 9}v{-up * 5}h10v{up * 5}"), 1.2)
}

fn draw_shaft(box: Gearbox, layout: Layout, shaft: Size, tone: Tone) -> Html {
  place = layout.along.shafts[shaft]
  (tube, y) = (place.tube, layout.shaft_y(box, shaft))
  width = min(tone.line_width, Tone.plain.line_width)  // Only stretches on the route are bold.
  var shapes: List<Html> = [svg.stroke(walls(y, tube.radius, tube.left, tube.right), width)]
  if tube.radius > 0 {
    for x in [tube.left, tube.right] {
      shapes.push(svg.stroke(mirrored(up => "M{x} {y + up * (tube.radius - 3)}v{up * 4}"), width))
    }
  }

  for x in place.bearings { shapes.push(bearing(x, y)) }

  name = box.shafts[shaft].name
  if place.name_x is some(x) {
    shapes.push(svg.bold_label(x, y - tube.radius - 6, :start, name))
  }

  part("shaft", tone, name, shapes)
}

// The flange by which power comes in or goes out.
fn draw_terminal(box: Gearbox, layout: Layout, word: Str, shaft: Size, x: Int, look: Look) -> Html {
  (wall, y) = (layout.tube(shaft).radius, layout.shaft_y(box, shaft))
  sense = if look.direction > 0 { "↑" } else if look.direction < 0 { "↓" } else { "" }
  part("terminal", look.tone, word, [
    svg.stroke(mirrored(up => "M{x} {y + up * wall}v{up * 8}"), 5.0),
    svg.label(x, y - wall - 12, :middle, word + sense),
    svg.bold_label(x, y + wall + 20, :middle, box.shafts[shaft].name),
  ])
}

// Two gears that mesh but can't be drawn touching are tied by a dashed line, which goes around any
// gears between them.
fn draw_open_mesh(box: Gearbox, layout: Layout, index: Size, tone: Tone) -> Html? {
  mesh = box.meshes[index]
  (a, b) = (layout.stick(box, mesh.a), layout.stick(box, mesh.b))
  if a.gap_to(b) == 0 { return none }
  (upper, lower) = if a.y < b.y { (a, b) } else { (b, a) }
  (from, to) = (upper.y + upper.radius - 1, lower.y - lower.radius + 1)
  path = if layout.along.lanes[index] is some(lane) {
    // A detour leaves each gear from inside its rim, where no other gear could be meant.
    x = a.x + lane.sign * (columns.lane_offset + lane.extra)
    "M{a.x} {from - 5}H{x}V{to + 5}H{a.x}"
  } else {
    "M{a.x} {from}V{to}"
  }

  title = "{box.gears[mesh.a].name} meshes with {box.gears[mesh.b].name}"
  part("tie", tone, title, [svg.dashes(path, 0.75 * tone.line_width)])
}

fn anchor_toward(sign: Int) -> Anchor {
  if sign < 0 { :end } else { :start }
}

fn dots(x: Int, y: Int, wall: Int) -> List<Html> {
  if wall == 0 { [svg.dot(x, y, 4.0)] } else { [-1, 1].map(up => svg.dot(x, y + up * wall, 3.2)) }
}

// A fixed gear is joined to its shaft with a dot, and a loose one rides on a hub that clears it.
fn draw_gear(box: Gearbox, layout: Layout, index: Size, look: Look) -> Html {
  gear = box.gears[index]
  stick = layout.stick(box, index)
  (x, y, wall) = (stick.x, stick.y, layout.tube(gear.shaft).radius)
  hub = if gear.is_loose { wall + 5 } else { wall }

  // The bars are drawn a pixel inside the rim, so that those of two gears that mesh just meet.
  (rim, bar) = (stick.radius - 1, gear_half_width - 1)
  halves = mirrored(up => "M{x} {y + up * hub}V{y + up * rim}m{-bar} 0h{2 * bar}")
  var shapes: List<Html> = [svg.stroke(halves, look.tone.line_width)]
  if look.direction != 0 { shapes.push(arrow(x, y - (hub + rim) / 2, look.direction)) }

  if gear.is_loose {
    shapes.push(svg.stroke(walls(y, hub, x - gear_half_width, x + gear_half_width), 2.0))
  } else {
    shapes.append(dots(x, y, wall))
  }

  away = -layout.along.gears[index].side.sign
  label_x = layout.along.gears[index].label_x(away)
  shapes.push(svg.label(label_x, y - wall - 8, anchor_toward(away), gear.name))
  shapes.push(svg.label(label_x, y + wall + 16, anchor_toward(away), "{gear.teeth}"))
  part("gear", look.tone, gear.name, shapes)
}

fn limb_of(layout: Layout, role: Role, half: Half) -> Limb {
  layout.along.limbs.first_where(limb => limb.role == role and limb.half == half)
    else panic("the layout has every limb")
}

// The lines of a role's two limbs, and the dots that fix them to their shaft.
fn limb_shapes(box: Gearbox, layout: Layout, role: Role, tone: Tone) -> List<Html> {
  (upper, lower) = (limb_of(layout, role, :upper), limb_of(layout, role, :lower))
  (foot, y) = (upper.lines[0].from, layout.shaft_y(box, upper.shaft))
  path = limb_path(upper, y) + limb_path(lower, y)
  [svg.stroke(path, tone.line_width)] + dots(foot.x, y, foot.radius)
}

fn limb_path(limb: Limb, y: Int) -> Text {
  up = limb.half.sign
  var path = ""
  for at, line in limb.lines {
    if at == 0 or limb.lines[at - 1].to != line.from {
      path.add("M{line.from.x} {y + up * line.from.radius}")
    }

    path.add(if line.to.x == line.from.x { "V{y + up * line.to.radius}" } else { "H{line.to.x}" })
  }

  path
}
