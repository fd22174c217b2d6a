// Says how untidy an arrangement is.
import ./crossings
import ./flanges
import ./gearbox { Gearbox }
import ./indexes { positions_in }
import ./nesting { Nesting, Span }
import ./stations { Station }

// What each blemish costs.
const gear_across_drum = 25_000
pub const disc_across_drum = 10_000
const mesh_across_shaft = 2000   // The two gears can't be drawn touching.
const output_beside_input = 400  // Both are at the same end of one axis.
pub const needless_hollow = 300  // A shaft is hollow though the designer didn't ask for that.
const mesh_across_row = 60
const drum_length = 12
const distance_from_edge = 8  // For the input from the left, and the output from the right.
pub const shaft_length = 4
const out_of_listed_order = 1

// A shaft beyond a flange breaks a rule, so it can be made to cost more than all of those together.
pub const stray_shaft = 1_000_000_000_000

pub data Scoring { empty: Nesting, stray_cost: Int }

// An order for the axes from the top, and for the stations from the left.
pub data Candidate {
  axes: List<Size>,
  order: List<Size>,
  spans: List<Span>,
  strays: Int,
  cost: Int,
}

// Returns none if the order can't be built.
pub fn assess(
  box: Gearbox,
  all: [Station],
  scoring: Scoring,
  axes: [Size],
  order: [Size],
) -> Candidate? {
  spans = try scoring.empty.spans_for(box, all, order)
  strays = flanges.count_strays(box, all, order, spans)
  var cost = scoring.stray_cost * strays + mesh_cost(box, all, positions_in(axes), order, spans)
  for shaft, span in spans {
    cost += shaft_length * (span.last - span.first)
    if span.core != box.shafts[shaft].core { cost += needless_hollow }
  }

  var first_feet: List<Int?> = box.clutches.map(_ => none)
  for position, index in order {
    match all[index].purpose {
      :input => cost += distance_from_edge * position
      :output => {
        cost += distance_from_edge * (order.size - 1 - position)
        if is_beside_input(box, spans, position) { cost += output_beside_input }
      }
      :foot(clutch) => {
        if first_feet[clutch] is some(first) { cost += drum_length * (position - first) }
        first_feet[clutch] = position
      }
      :train(_) | :set(_) | :ring(_) | :carrier(_) | :brake(_) | :bare => {}
    }
  }

  if scoring.empty.drum_style is :breakable {
    crossed = crossings.count(box, all, order)
    cost += gear_across_drum * crossed.by_gears + disc_across_drum * crossed.by_discs
    cost += drum_length * crossed.drum_length
  }

  cost += out_of_listed_order * (descents(order) + descents(axes))
  Candidate { axes, order, spans, strays, cost }
}

fn is_beside_input(box: Gearbox, spans: [Span], output_position: Int) -> Bool {
  axis = box.shafts[box.input].axis
  if box.shafts[box.output].axis != axis { return false }
  for shaft, span in spans {
    if box.shafts[shaft].axis == axis and span.last > output_position { return true }
  }

  false
}

fn descents(items: [Size]) -> Int {
  var count = 0
  for i in 1..items.size {
    if items[i] < items[i - 1] { count += 1 }
  }

  count
}

// The cost of the rows that meshes reach across. A mesh can pass a row where that has no shaft, as
// it does past a short idler.
fn mesh_cost(box: Gearbox, all: [Station], rows: [Size], order: [Size], spans: [Span]) -> Int {
  var extents = List.filled(rows.size, (Int(order.size), 0))
  for shaft, span in spans {
    edit extent = extents[rows[box.shafts[shaft].axis]]
    extent = (min(extent.0, span.first), max(extent.1, span.last))
  }

  var gear_positions = List.filled(box.gears.size, 0)
  for position, index in order {
    :train(gears) = all[index].purpose else continue
    for gear in gears { gear_positions[gear] = position }
  }

  var cost = 0
  for mesh in box.meshes {
    (a, b) = (rows[box.axis_of_gear(mesh.a)], rows[box.axis_of_gear(mesh.b)])
    between = extents[min(a, b) + 1..max(a, b)]
    cost += mesh_across_row * between.size
    if between.any(((first, last)) => first <= gear_positions[mesh.a] <= last) {
      cost += mesh_across_shaft
    }
  }

  cost
}
