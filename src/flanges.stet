// Keeps shafts from lying wholly beyond a flange, where the engine or the load would be. Only one
// with no gear or clutch can stray there, since Nesting keeps those inside the flanges.
import ./gearbox { Gearbox }
import ./nesting { Span }
import ./stations { Purpose, Station }

type Flange { axis: Size, position: Size, faces_left: Bool }

// The input's faces left. The output's faces away from the gears and clutches on its axis, or right
// if there are none.
fn find(box: Gearbox, all: [Station], order: [Size], terminal: Purpose) -> Flange {
  position = order.find_where(index => all[index].purpose == terminal)
    else panic("an order has every station")
  axis = box.shafts[all[order[position]].shafts[0]].axis
  faces_left = terminal is :input
    or order[position..].any(index => all[index].is_inner() and is_on(box, all[index], axis))
  Flange { axis, position, faces_left }
}

fn is_on(box: Gearbox, station: Station, axis: Size) -> Bool {
  station.shafts.any(shaft => box.shafts[shaft].axis == axis)
}

pub fn count_strays(box: Gearbox, all: [Station], order: [Size], spans: [Span]) -> Int {
  both = [find(box, all, order, :input), find(box, all, order, :output)]
  var count = 0
  for shaft, span in spans {
    if shaft == box.input or shaft == box.output { continue }
    if both.any(flange => flange.axis == box.shafts[shaft].axis and flange.has_beyond(span)) {
      count += 1
    }
  }

  count
}

fn Flange.has_beyond(self, span: Span) -> Bool {
  if @faces_left { span.last < @position } else { span.first > @position }
}

// Turns any order that can be built into one with no strays, which can be built with a stacked fit.
pub fn tuck_in(box: Gearbox, all: [Station], order: [Size]) -> List<Size> {
  var tucked = copy order
  (input, output) = (find(box, all, order, :input), find(box, all, order, :output))
  if input.axis == output.axis and output.position < input.position and not output.faces_left {
    // The two face each other. Their axis has no gears, so it can be turned around by itself.
    tucked = order.filter(index => is_on(box, all[index], input.axis)).reversed()
      + order.filter(index => not is_on(box, all[index], input.axis))
  }

  tucked = tuck_behind(box, all, tucked, :input)
  if output.faces_left { return tuck_behind(box, all, tucked, :output) }
  tuck_behind(box, all, tucked.reversed(), :output).reversed()
}

// Moves the shafts that would end by this flange, so that each has a station after it.
//
// Any core of theirs that stays runs past the flange, so they can all be stacked around whatever is
// there. Sleeves are listed after their cores, so the stack builds up through the flanges in the
// listed order, and comes down through the bare stretches in the opposite order.
fn tuck_behind(box: Gearbox, all: [Station], order: [Size], terminal: Purpose) -> List<Size> {
  flange = find(box, all, order, terminal)
  (before, after) = (order[..flange.position + 1], order[flange.position + 1..])
  var moves = box.shafts.map(shaft => shaft.axis == flange.axis)
  for index in after {
    for shaft in all[index].shafts { moves[shaft] = false }
  }

  for index, shaft in reverse box.shafts {
    if shaft.core is some(core) and not moves[index] { moves[core] = false }
  }

  stack = before.filter(index => moves[all[index].shafts[0]]).sorted_by(index => {
    shaft = all[index].shafts[0]
    if all[index].purpose is :bare { (1, -shaft) } else { (0, Int(shaft)) }
  })

  before.filter(index => not moves[all[index].shafts[0]]) + stack + after
}
