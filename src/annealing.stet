// Makes an arrangement tidier, by trying random changes to it.
import random
import ./costs { Candidate, Scoring, assess }
import ./crossings
import ./gearbox { Gearbox }
import ./search
import ./stations { Station }

// The order to start from has to be one that can be built.
pub fn tidy(
  box: Gearbox,
  all: [Station],
  scoring: Scoring,
  axes: [Size],
  order: [Size],
  effort: u16,
) -> Candidate {
  var best = assess(box, all, scoring, axes, order) else panic("the first order can be built")

  // A fixed seed gives the same picture each time.
  var rng = random.new(1)
  tolerances = [0, 3000, 300, 3000, 300, 3000, 30, 0]
  size = all.size + box.gears.size + box.shafts.size
  steps = min(search.work_for(effort) / (tolerances.size * size), 3 * size * size * effort)
  if scoring.empty.drum_style is :breakable {
    best = uncross(box, all, scoring, best, effort, edit rng)
  }

  for tolerance in tolerances {
    best = anneal(box, all, scoring, best, tolerance, steps, edit rng)
  }

  best
}

// Getting rid of one crossing may take moves that add others, and any one try often gets stuck. So
// this makes several afresh, and more for as long as a crossing is left.
fn uncross(
  box: Gearbox,
  all: [Station],
  scoring: Scoring,
  start: Candidate,
  effort: u16,
  edit rng: random.Rng,
) -> Candidate {
  size = all.size + box.gears.size + box.shafts.size
  steps = min(search.work_for(1) / (5 * size), 30 * size * size)
  var best = copy start
  for round in 0..40 * Int(effort) {
    if round >= 8 and crossings.count(box, all, best.order).total() == 0 { break }
    rough = anneal(box, all, scoring, start, 4 * costs.disc_across_drum, steps, edit rng)
    found = anneal(box, all, scoring, rough, costs.needless_hollow, steps / 4, edit rng)
    if found.cost < best.cost { best = found }
  }

  best
}

// Makes random changes, and keeps those that cost less than a tolerance that falls to zero.
fn anneal(
  box: Gearbox,
  all: [Station],
  scoring: Scoring,
  start: Candidate,
  tolerance: Int,
  steps: Int,
  edit rng: random.Rng,
) -> Candidate {
  var best = copy start, current = copy start
  for left in reverse 0..steps {
    kind = rng.below(5)
    axes = if kind < 2 { move_run(current.axes, edit rng, _ => false) } else { copy current.axes }
    order = if kind > 0 {
      move_run(current.order, edit rng, index => not all[index].ranks.is_empty())
    } else {
      copy current.order
    }

    next = assess(box, all, scoring, axes, order) else continue
    allowed = tolerance * left / steps * left / steps
    if next.cost > current.cost + rng.below(allowed + 1) { continue }
    current = next
    if current.cost < best.cost { best = current }
  }

  best
}

// Moves one item or a run of them to another place, sometimes turned around.
fn move_run(items: [Size], edit rng: random.Rng, is_ranked: fn(Size) -> Bool) -> List<Size> {
  length = if rng.chance(0.5) { 1 } else { 1 + rng.below(items.size) }
  from = rng.below(items.size - length + 1)
  var run = copy items[from..from + length]
  if rng.chance(0.3) { turn_around(edit run, is_ranked) }
  rest = items[..from] + items[from + length..]
  to = rng.below(rest.size + 1)
  rest[..to] + run + rest[to..]
}

// The ranked items keep their own order, or a sleeve with two of them could never face the other
// way.
fn turn_around(edit run: List<Size>, is_ranked: fn(Size) -> Bool) {
  run.reverse()
  var ranked = run.filter(is_ranked)
  for edit item in run {
    if is_ranked(item) { item = ranked.pop() else panic("there's one for each place") }
  }
}
