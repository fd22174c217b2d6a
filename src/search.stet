// Finds an order of stations that can be built, or shows that there's none.
import graph
import random
import ./gearbox { Gearbox }
import ./nesting { Nesting }
import ./stations { Station }

pub type NoOrder =
  | impossible(List<Size>)  // These shafts can't all be nested.
  | gave_up

// The steps of search that an effort allows. Each unit's take well under a second.
pub fn work_for(effort: u16) -> Int { 10_000_000 * Int(effort) }

type Search {
  work_left: Int,
  tries_left: Int = 0,  // In this round.
  dead_ends: Set<List<List<Size>>> = Set(),
}

type RoundIsOver {}

// A partial order, and the stations of the current tangle that it still lacks.
type Attempt { nesting: Nesting, order: List<Size>, waiting: List<Size> }

// The problem is a hard one in general, so this gives up after `work` steps.
pub fn buildable_order(box: Gearbox, all: [Station], empty: Nesting, work: Int) -> List<Size> {
  var search = Search { work_left: work }
  var attempt = Attempt { nesting: empty, order: [], waiting: [] }
  for tangle in tangles(box, all, empty) {
    attempt.waiting = tangle
    attempt = search.untangle(box, all, attempt) else {
      shafts = Set.of(tangle.flat_map(index => all[index].shafts)).keys().sorted()
      fail NoOrder.impossible(shafts.filter(s => empty.is_shared(box.shafts[s].axis)))
    }
  }

  attempt.order
}

// Stations only get in each other's way on an axis that has several shafts, or in an order line. So
// each group that those tie together is solved by itself, and a failure in one never revisits
// another. The first group has the rest, which go in any order once the input and the output are
// placed.
fn tangles(box: Gearbox, all: [Station], nesting: Nesting) -> List<List<Size>> {
  // The order lines are numbered after the axes.
  ties = all.map(
    station => station.shafts
        .map(shaft => box.shafts[shaft].axis)
        .filter(axis => nesting.is_shared(axis))
      + station.ranks.map(rank => Size(box.axis_count + rank.order))
  )
  var joined = graph.UnionFind.new()
  for own in ties {
    for tie in own { _ = joined.union(own[0], tie) }
  }

  var free = List<Size>(), by_root = Map<Size, List<Size>>()
  for index, own in ties {
    if own.first() is some(tie) {
      by_root.get_or_insert(joined.find(tie), []).push(index)
    } else {
      free.push(index)
    }
  }

  [free] + by_root.values()
}

// One bad choice early on can take very long to undo. So the search goes in longer and longer
// rounds, which each start afresh and break ties another way, but remember the dead ends.
fn Search.untangle(edit self, box: Gearbox, all: [Station], take start: Attempt) -> Attempt? {
  var rng = random.new(1), round = 0
  loop {
    round += 1
    @tries_left = (2 + round) * start.waiting.size
    return @finish(box, all, start) catch RoundIsOver(_) {
      rng.shuffle(edit start.waiting)
      continue
    }
  }
}

fn Search.finish(edit self, box: Gearbox, all: [Station], take attempt: Attempt) -> Attempt? {
  while attempt.place_harmless(box, all) {}
  if attempt.waiting.is_empty() { return attempt }
  state = attempt.nesting.open_parts() + [attempt.waiting.sorted()]
  if @dead_ends.has(state) { return none }

  for index in attempt.choices(box, all) {
    @work_left -= all.size
    @tries_left -= 1
    if @work_left < 0 { fail NoOrder.gave_up }
    if @tries_left < 0 { fail RoundIsOver {} }

    var next = copy attempt
    next.place(box, all, index)
    if @finish(box, all, next) is some(finished) { return finished }
  }

  _ = @dead_ends.add(state)
  none
}

// The stations that can come next, with the most promising first. Whatever is left open gets in the
// way of the rest, and a drum most of all, since no gear fits inside it.
fn Attempt.choices(self, box: Gearbox, all: [Station]) -> List<Size> {
  @waiting
    .filter(index => @nesting.can_place(box, all[index]))
    .map(index => (@nesting.growth(box, all[index]), all[index].purpose is :foot(_), index))
    .sorted_by(((growth, is_foot, _)) => (growth, is_foot))
    .map(((_, _, index)) => index)
}

// Returns true if it placed any.
fn Attempt.place_harmless(edit self, box: Gearbox, all: [Station]) -> Bool {
  before = @waiting.size
  for index in copy @waiting {
    if @nesting.can_place(box, all[index]) and @nesting.is_harmless(box, all[index]) {
      @place(box, all, index)
    }
  }

  @waiting.size < before
}

fn Attempt.place(edit self, box: Gearbox, all: [Station], index: Size) {
  @nesting.place(box, all[index])
  @order.push(index)
  @waiting.retain(other => other != index)
}
