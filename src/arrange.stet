// Chooses a tidy order for the axes from top to bottom, and for the stations from left to right.
import random
import ./crossings
import ./drums { DrumStyle }
import ./flanges
import ./gearbox { Gearbox }
import ./indexes { counting, positions_in }
import ./nesting { Fit, Nesting, Span }
import ./search
import ./stations { Station }

pub data Arrangement {
  rows: List<Size>,         // Each axis's row, counted from the top.
  stations: List<Station>,  // From left to right.
  spans: List<Span>,        // For each shaft.
  drum_style: DrumStyle,
}

// What each blemish costs.
const gear_across_drum = 25_000
const disc_across_drum = 10_000
const mesh_across_shaft = 2000   // The two gears can't be drawn touching.
const output_beside_input = 400  // Both are at the same end of one axis.
const needless_hollow = 300      // A shaft is hollow though the designer didn't ask for that.
const mesh_across_row = 60
const drum_length = 12
const distance_from_edge = 8  // For the input from the left, and the output from the right.
const shaft_length = 4
const out_of_listed_order = 1

// A shaft beyond a flange breaks a rule, so it can be made to cost more than all of those together.
const stray_shaft = 1_000_000_000_000

type Scoring { empty: Nesting, stray_cost: Int }
type Candidate { axes: List<Size>, order: List<Size>, spans: List<Span>, strays: Int, cost: Int }

// The result is always one that can be built, but it isn't always the tidiest. It has the first
// style of drum, and with that the first fit, for which an arrangement is found.
pub fn arrange(box: Gearbox, effort: u16) -> Arrangement {
  all = stations.list(box)
  var last_reason: search.NoOrder? = none
  for drum_style in drums.styles_for(box) {
    for fit in nesting.fits_for(box) {
      return arrange_with(box, all, fit, drum_style, effort) catch reason {
        last_reason = reason
        continue
      }
    }
  }

  fail last_reason else panic("there's always a style and a fit to try")
}

fn arrange_with(
  box: Gearbox,
  all: [Station],
  fit: Fit,
  drum_style: DrumStyle,
  effort: u16,
) -> Arrangement {
  empty = Nesting.new(box, all, fit, drum_style)
  listed = counting(all.size)
  order = if empty.spans_for(box, all, listed) is none {
    search.buildable_order(box, all, empty, search.work_for(effort))
  } else {
    listed
  }

  // Strays are dealt with last, so that the rule against them changes only the pictures that would
  // break it, and never gets a gearbox refused. Tucking them in always works, but may stack
  // sleeves.
  var best =
    tidy(box, all, Scoring { empty, stray_cost: 0 }, counting(box.axis_count), order, effort)
  if best.strays > 0 {
    best = tidy(box, all, Scoring { empty, stray_cost: stray_shaft }, best.axes, best.order, effort)
  }

  if best.strays > 0 {
    stacked = Scoring {
      empty: Nesting.new(box, all, :stacked, drum_style),
      stray_cost: stray_shaft,
    }

    best = tidy(box, all, stacked, best.axes, flanges.tuck_in(box, all, best.order), effort)
  }

  Arrangement {
    rows: positions_in(best.axes),
    stations: best.order.map(index => all[index]),
    spans: best.spans,
    drum_style,
  }
}

fn tidy(
  box: Gearbox,
  all: [Station],
  scoring: Scoring,
  axes: [Size],
  order: [Size],
  effort: u16,
) -> Candidate {
  var best = assess(box, all, scoring, axes, order) else panic("the first order can be built")

  // A fixed seed gives the same picture each time.
  var rng = random.new(1)
  tolerances = [0, 3000, 300, 3000, 300, 3000, 30, 0]
  size = all.size + box.gears.size + box.shafts.size
  steps = min(search.work_for(effort) / (tolerances.size * size), 3 * size * size * effort)
  if scoring.empty.drum_style is :breakable {
    best = uncross(box, all, scoring, best, effort, edit rng)
  }

  for tolerance in tolerances {
    best = anneal(box, all, scoring, best, tolerance, steps, edit rng)
  }

  best
}

// Getting rid of one crossing may take moves that add others, and any one try often gets stuck. So
// this makes several afresh, and more for as long as a crossing is left.
fn uncross(
  box: Gearbox,
  all: [Station],
  scoring: Scoring,
  start: Candidate,
  effort: u16,
  edit rng: random.Rng,
) -> Candidate {
  size = all.size + box.gears.size + box.shafts.size
  steps = min(search.work_for(1) / (5 * size), 30 * size * size)
  var best = copy start
  for round in 0..40 * Int(effort) {
    if round >= 8 and crossings.count(box, all, best.order).total() == 0 { break }
    rough = anneal(box, all, scoring, start, 4 * disc_across_drum, steps, edit rng)
    found = anneal(box, all, scoring, rough, needless_hollow, steps / 4, edit rng)
    if found.cost < best.cost { best = found }
  }

  best
}

// Makes random changes, and keeps those that cost less than a tolerance that falls to zero.
fn anneal(
  box: Gearbox,
  all: [Station],
  scoring: Scoring,
  start: Candidate,
  tolerance: Int,
  steps: Int,
  edit rng: random.Rng,
) -> Candidate {
  var best = copy start, current = copy start
  for left in reverse 0..steps {
    kind = rng.below(5)
    axes = if kind < 2 { move_run(current.axes, edit rng, _ => false) } else { copy current.axes }
    order = if kind > 0 {
      move_run(current.order, edit rng, index => not all[index].ranks.is_empty())
    } else {
      copy current.order
    }

    next = assess(box, all, scoring, axes, order) else continue
    allowed = tolerance * left / steps * left / steps
    if next.cost > current.cost + rng.below(allowed + 1) { continue }
    current = next
    if current.cost < best.cost { best = current }
  }

  best
}

// Moves one item or a run of them to another place, sometimes turned around.
fn move_run(items: [Size], edit rng: random.Rng, is_ranked: fn(Size) -> Bool) -> List<Size> {
  length = if rng.chance(0.5) { 1 } else { 1 + rng.below(items.size) }
  from = rng.below(items.size - length + 1)
  var run = copy items[from..from + length]
  if rng.chance(0.3) { turn_around(edit run, is_ranked) }
  rest = items[..from] + items[from + length..]
  to = rng.below(rest.size + 1)
  rest[..to] + run + rest[to..]
}

// The ranked items keep their own order, or a sleeve with two of them could never face the other
// way.
fn turn_around(edit run: List<Size>, is_ranked: fn(Size) -> Bool) {
  run.reverse()
  var ranked = run.filter(is_ranked)
  for edit item in run {
    if is_ranked(item) { item = ranked.pop() else panic("there's one for each place") }
  }
}

// Returns none if the order can't be built.
fn assess(
  box: Gearbox,
  all: [Station],
  scoring: Scoring,
  axes: [Size],
  order: [Size],
) -> Candidate? {
  spans = try scoring.empty.spans_for(box, all, order)
  strays = flanges.count_strays(box, all, order, spans)
  var cost = scoring.stray_cost * strays + crossing_cost(box, all, positions_in(axes), order, spans)
  for shaft, span in spans {
    cost += shaft_length * (span.last - span.first)
    if span.core != box.shafts[shaft].core { cost += needless_hollow }
  }

  var first_feet: List<Int?> = box.clutches.map(_ => none)
  for position, index in order {
    match all[index].purpose {
      :input => cost += distance_from_edge * position
      :output => {
        cost += distance_from_edge * (order.size - 1 - position)
        if is_beside_input(box, spans, position) { cost += output_beside_input }
      }
      :foot(clutch) => {
        if first_feet[clutch] is some(first) { cost += drum_length * (position - first) }
        first_feet[clutch] = position
      }
      :train(_) | :set(_) | :ring(_) | :carrier(_) | :brake(_) | :bare => {}
    }
  }

  if scoring.empty.drum_style is :breakable {
    crossed = crossings.count(box, all, order)
    cost += gear_across_drum * crossed.by_gears + disc_across_drum * crossed.by_discs
    cost += drum_length * crossed.drum_length
  }

  cost += out_of_listed_order * (descents(order) + descents(axes))
  Candidate { axes, order, spans, strays, cost }
}

fn is_beside_input(box: Gearbox, spans: [Span], output_position: Int) -> Bool {
  axis = box.shafts[box.input].axis
  if box.shafts[box.output].axis != axis { return false }
  for shaft, span in spans {
    if box.shafts[shaft].axis == axis and span.last > output_position { return true }
  }

  false
}

fn descents(items: [Size]) -> Int {
  var count = 0
  for i in 1..items.size {
    if items[i] < items[i - 1] { count += 1 }
  }

  count
}

// A mesh can reach across a row where that row has no shaft, as it does past a short idler.
fn crossing_cost(box: Gearbox, all: [Station], rows: [Size], order: [Size], spans: [Span]) -> Int {
  var extents = List.filled(rows.size, (Int(order.size), 0))
  for shaft, span in spans {
    edit extent = extents[rows[box.shafts[shaft].axis]]
    extent = (min(extent.0, span.first), max(extent.1, span.last))
  }

  var gear_positions = List.filled(box.gears.size, 0)
  for position, index in order {
    :train(gears) = all[index].purpose else continue
    for gear in gears { gear_positions[gear] = position }
  }

  var cost = 0
  for mesh in box.meshes {
    (a, b) = (rows[box.axis_of_gear(mesh.a)], rows[box.axis_of_gear(mesh.b)])
    between = extents[min(a, b) + 1..max(a, b)]
    cost += mesh_across_row * between.size
    if between.any(((first, last)) => first <= gear_positions[mesh.a] <= last) {
      cost += mesh_across_shaft
    }
  }

  cost
}
