// Puts the plain diagram and a copy for each speed on one sheet, under a title and a key.
import markup
import unicode/wrapping
import ./columns { label_width }
import ./drive
import ./gearbox { Gearbox, Speed }
import ./highlight { Highlight, Tone }
import ./layout { Layout }
import ./report
import ./rules
import ./schematic
import ./svg

const margin = 20
const line_height = 16
const heading_size = 15
const title_size = 20
const least_width = 420  // Of a diagram's frame, so that its caption has room.
const usual_sheet_width = 1800

type Panel { heading: Text, tone: Tone, lines: List<Text>, lit: Highlight }

fn bold_width(text: Str, size: Int) -> Int { label_width(text) * size / 11 }

fn wrap(text: Str, width: Int) -> List<Text> {
  wrapping.at_spaces(text, F64(width), word => F64(label_width(word)))
}

fn plain_panel(box: Gearbox, has_speeds: Bool, width: Int) -> Panel {
  brakes = box.clutches.count(clutch => clutch.grip is :brake(_))
  var counts: List<Text> = [
    box.shafts.size.with_noun("shaft", "shafts"),
    box.gears.size.with_noun("gear", "gears"),
    (box.clutches.size - brakes).with_noun("clutch", "clutches"),
  ]
  if brakes > 0 { counts.push(brakes.with_noun("brake", "brakes")) }
  if box.sets.size > 0 {
    counts.push(box.sets.size.with_noun("planetary set", "planetary sets"))
  }

  lines = wrap(counts.join(", "), width)
    + if has_speeds { [] } else { wrap(report.no_speeds, width) }
  Panel { heading: "Arrangement", tone: :plain, lines, lit: highlight.plain(box) }
}

fn speed_panel(box: Gearbox, layout: Layout, speed: Speed, width: Int) -> Panel {
  flow = drive.trace(box, speed.clutches)
  tone: Tone = match flow.verdict {
    :drives(_) => :power
    :neutral => :idle
    :held => :held
    :locked(_) | :stalled => :locked
  }

  kind = if flow.verdict is :drives(_) { "ratio " } else { "" }
  Panel {
    heading: "Speed {speed.name}: {kind}{report.headline(flow.verdict)}",
    tone,
    lines: wrap("engaged: {report.clutch_names(box, speed)}", width)
      + wrap(report.explanation(box, flow.verdict), width),
    lit: highlight.of_speed(box, layout, speed.clutches, flow),
  }
}

pub fn draw(box: Gearbox, layout: Layout, speeds: [Speed]) -> Text {
  proved require rules.are_kept(box, layout)

  var width = max(layout.along.width, least_width)
  panels = [plain_panel(box, not speeds.is_empty(), width)]
    + speeds.map(speed => speed_panel(box, layout, speed, width))

  // A ratio is never cut short or split, however long it is.
  var caption_height = 0
  for panel in panels {
    width = max(width, bold_width(panel.heading, heading_size))
    for line in panel.lines { width = max(width, label_width(line)) }
    caption_height = max(caption_height, (panel.lines.size + 2) * line_height)
  }

  frame = Frame {
    width: width + 2 * margin,
    height: caption_height + layout.across.height + 2 * margin,
    caption_height,
  }

  across = min(panels.size, max(usual_sheet_width / frame.width, panels.size.isqrt() / 2 + 1))
  title = box.title else "Gearbox"
  sheet_width = max(across * (frame.width + margin) - margin, bold_width(title, title_size))
  (key, key_height) = draw_key(sheet_width)
  top = 2 * margin + title_size + key_height

  var parts: List<Html> = [
    svg.group("title", Tone.plain.color, title, [
      svg.bold_label(margin, margin + title_size - 4, :start, title, title_size),
    ]),
    svg.moved("key", margin, margin + title_size + 10, key),
  ]

  for index, panel in panels {
    x = margin + index % across * (frame.width + margin)
    y = top + index / across * (frame.height + margin)
    parts.push(svg.moved("copy", x, y, draw_panel(box, layout, panel, frame)))
  }

  height = top + panels.size.ceil_div(across) * (frame.height + margin)
  svg.document(sheet_width + 2 * margin, height, Html.join(parts))
}

type Frame { width: Int, height: Int, caption_height: Int }

fn draw_panel(box: Gearbox, layout: Layout, panel: Panel, frame: Frame) -> Html {
  baseline = margin + 10
  heading = svg.bold_label(margin, baseline, :start, panel.heading, heading_size)
  lines = List.filled_by(
    panel.lines.size,
    at => svg.label(margin, baseline + 2 + (at + 1) * line_height, :start, panel.lines[at]),
  )
  border: Literal = if panel.tone is :locked { panel.tone.color } else { "#d9dee3" }
  diagram = schematic.draw(box, layout, panel.lit)
  Html.join([
    svg.group("frame", border, panel.heading, [
      svg.block(0, 0, frame.width, frame.height, is_filled: false),
    ]),
    svg.group("heading", panel.tone.color, panel.heading, [heading]),
    svg.group("caption", Tone.plain.color, panel.heading, lines),
    svg.moved(
      "diagram",
      (frame.width - layout.along.width) / 2,
      margin + frame.caption_height,
      diagram,
    ),
  ])
}

// Each sample is drawn around (12, 0).
fn key_entries() -> List<(Tone, Text, List<Html>)> {
  shaft = svg.stroke("M0 0h24", 2.0)
  var entries: List<(Tone, Text, List<Html>)> = [
    (:plain, "fixed gear", [shaft, svg.stroke("M12 -10v20", 2.0), svg.dot(12, 0, 4.0)]),
    (:plain, "loose gear", [shaft, svg.stroke("M12 -10v6m-7 0h14M12 10v-6m-7 0h14", 2.0)]),
    (:plain, "hollow shaft", [shaft, svg.stroke("M3 -3v-3h18v3M3 3v3h18v-3", 2.0)]),
    (:plain, "bearing", [shaft, schematic.bearing(12, 0)]),
    (:plain, "clutch", [shaft, svg.block(7, -7, 17, 7, is_filled: false)]),
    (:plain, "engaged", [shaft, svg.block(7, -7, 17, 7, is_filled: true)]),
    (
      :plain,
      "clutch drum",
      [
        svg.stroke("M3 10V-9H23M18 -1V10M0 10H3M18 10h6", 2.0),
        svg.block(14, -6, 22, -1, is_filled: false),
      ],
    ),
    (:plain, "sun", [svg.stroke("M0 8h24M12 8V-8m-7 0h14", 2.0), svg.dot(12, 8, 3.2)]),
    (
      :plain,
      "planet on its carrier",
      [svg.stroke(schematic.planet(10, 0, 12) + "M1 0H23V11", 1.6)],
    ),
    (:plain, "ring on its drum", [svg.stroke("M1 3h14m-7 0V-9H23V11", 2.0)]),
    (:plain, "brake at the housing", brake_sample(is_engaged: false)),
    (:plain, "brake engaged", brake_sample(is_engaged: true)),
    (:plain, "crosses without touching", [svg.stroke("M12 -10v20M0 0h7M17 0h7", 2.0)]),
    (
      :plain,
      "mesh drawn apart",
      [svg.stroke("M5 -9h14M5 9h14", 2.0), svg.dashes("M12 -8v16", 1.5)],
    ),
    (:plain, "turns with the input", [schematic.arrow(16, 0, 1)]),
    (:plain, "against it", [schematic.arrow(16, 0, -1)]),
  ]

  for (tone, text) in [
    (Tone.power, "carries power"),
    (Tone.idle, "idles"),
    (Tone.still, "not driven"),
    (Tone.held, "held still"),
    (Tone.locked, "locked"),
  ] {
    entries.push((tone, text, [svg.stroke("M0 0h24", tone.line_width)]))
  }

  entries
}

fn brake_sample(is_engaged: Bool) -> List<Html> {
  [
    schematic.housing(12, -6, -1),
    svg.block(5, if is_engaged { -6 } else { -2 }, 19, 4, is_engaged),
    svg.stroke("M12 4v8", 2.0),
  ]
}

// Returns the key, in as many rows as this width needs, and its height.
fn draw_key(width: Int) -> (Html, Int) {
  row_height = 30
  var parts = List<Html>(), x = 0, y = row_height / 2
  for (tone, text, sample) in key_entries() {
    entry_width = 30 + label_width(text)
    if x + entry_width > width {
      x = 0
      y += row_height
    }

    entry = svg.group("sample", tone.color, text, sample + [svg.label(30, 4, :start, text)])
    parts.push(svg.moved("entry", x, y, entry))
    x += entry_width + 16
  }

  (Html.join(parts), y + row_height / 2)
}
