// Draws clutches and brakes.
part of schematic

// A loose gear's clutch is a collar on the shaft beside it, which slides up to the hub to engage.
fn draw_collar(box: Gearbox, layout: Layout, clutch: Size, gear: Size, lit: Highlight) -> Html {
  (x, y) = (layout.stick(box, gear).x, layout.stick(box, gear).y)
  sign = layout.along.gears[gear].side.sign
  shaft = box.gears[gear].shaft
  wall = layout.tube(shaft).radius
  is_engaged = lit.engaged.has(clutch)
  near = x + sign * (gear_half_width + if is_engaged { 0 } else { 7 })
  name = box.clutches[clutch].name
  var shapes = [-1, 1].map(
    up => svg.block(near, y + up * wall, near + sign * 10, y + up * (wall + 8), is_engaged)
  )
  label_x = layout.along.gears[gear].label_x(sign)
  shapes.push(svg.label(label_x, y - wall - 12, anchor_toward(sign), name))
  part("clutch", lit.tone_of(:clutch(clutch), lit.shafts[shaft]), name, shapes)
}

// A clutch between shafts is a drum on the left one, whose pads grip a plate on the right one.
fn draw_drum(box: Gearbox, layout: Layout, drum: Drum, lit: Highlight) -> Html {
  (tube, y) = (drum.tube, layout.shaft_y(box, drum.left_shaft))
  tone = lit.tone_of(:clutch(drum.clutch), lit.shafts[drum.left_shaft])
  is_engaged = lit.engaged.has(drum.clutch)
  (outer, inner) = (tube.radius - if is_engaged { 0 } else { 4 }, tube.radius - limbs.pad_depth)
  name = box.clutches[drum.clutch].name
  label = svg.label(tube.left, y - tube.radius - 4, :start, name)
  pads = [-1, 1].map(
    up => svg.block(tube.right - 5, y + up * outer, tube.right + 5, y + up * inner, is_engaged)
  )

  match layout.along.drum_style {
    :plain => {
      bell = Half.all.map(half => limb_path(limbs.bell(layout.along, drum, half), y))
      plate = Half.all.map(half => limb_path(limbs.plate(layout.along, drum, half), y))
      part(
        "clutch",
        tone,
        name,
        [svg.stroke((bell + plate).join(""), tone.line_width), label] + pads,
      )
    }
    :breakable => {
      // One of the two shafts may be held while the other turns, so the plate has its own tone.
      plate_tone = lit.tone_of(:clutch(drum.clutch), lit.shafts[drum.right_shaft])
      plate = limb_shapes(box, layout, :plate(drum.clutch), plate_tone)
      bell = limb_shapes(box, layout, :bell(drum.clutch), tone)
      Html.join([
        part("plate", plate_tone, name, plate),
        part("clutch", tone, name, bell + [label] + pads),
      ])
    }
  }
}

// A wall at y, which is hatched on the side that `up` points to.
pub fn housing(x: Int, y: Int, up: Int) -> Html {
  (half, depth) = (columns.housing_half_width, limbs.housing_depth)
  hatches = List.filled_by(5, at => "M{x - half + 1 + 5 * at} {y}l{depth} {up * depth}").join("")
  Html.join([svg.stroke("M{x - half} {y}h{2 * half}", 2.0), svg.stroke(hatches, 1.0)])
}

// A brake is a disc on its shaft, whose pads press on the housing to engage.
fn draw_brake(box: Gearbox, layout: Layout, brake: BrakePlace, lit: Highlight) -> Html {
  (x, y, wall) = (brake.x, layout.shaft_y(box, brake.shaft), brake.radius + limbs.pad_depth)
  tone = lit.tone_of(:clutch(brake.clutch), lit.shafts[brake.shaft])
  is_engaged = lit.engaged.has(brake.clutch)
  outer = wall - if is_engaged { 0 } else { 4 }
  name = box.clutches[brake.clutch].name
  pads =
    [-1, 1].map(up => svg.block(x - 8, y + up * outer, x + 8, y + up * brake.radius, is_engaged))
  label = svg.label(x, y - wall - limbs.housing_depth - 4, :middle, name)
  Html.join([
    part("housing", :plain, name, [-1, 1].map(up => housing(x, y + up * wall, up))),
    part(
      "brake",
      tone,
      name,
      limb_shapes(box, layout, :brake(brake.clutch), tone) + pads + [label],
    ),
  ])
}
