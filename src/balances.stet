// Finds each way in which some joints can tie the output to the input, with none to spare.
//
// The search works back from a load on the output. That leaves a torque on some part, which one
// more joint has to take up and pass on, until only the input feels it.
import graph
import ./equations { Equation, System }
import ./joints

type Search {
  input: Int,
  candidates: List<Equation>,
  is_open: List<Bool>,  // Whether each is neither chosen nor ruled out.
}

// Each balance is an equation of the input alone. It's tagged with the position of each candidate
// that it needs, and with the next number for the load. The system's joints are always in force,
// and let the input turn.
pub fn find<E>(system: System, output: Int, candidates: [Equation], found: fn(Equation) fails E) {
  var search = Search {
    input: system.input,
    candidates: List.filled_by(candidates.size, at => system.reduce(candidates[at].tagged(at))),
    is_open: candidates.map(_ => true),
  }

  search.pass_on(system.reduce(joints.load_on(output).tagged(candidates.size)), 0, found)
}

fn Search.pass_on<E>(edit self, load: Equation, chosen: Int, found: fn(Equation) fails E) {
  takers = @takers()
  loaded = load.parts().filter(part => part != @input)
  part = loaded.min_by(each => takers.get(each)?.size else 0) else {
    // One that's left without the input holds the output still, and one that lost a tag has that
    // joint to spare.
    if load.has(@input) and load.tags().size == chosen + 1 { found(load) }
    return
  }

  // Without this, a maze of clutches that leads nowhere would take exponential time.
  if not @can_reach_input(load, takers) { return }
  options = takers.get(part) else return
  before = options.map(at => copy @candidates[at])
  for at in options { @candidates[at] = @candidates[at].without(part, load) }

  // An option stays shut once it has been tried, so that no balance is found twice.
  for at in options {
    @is_open[at] = false
    @pass_on(copy @candidates[at], chosen + 1, found)
  }

  for index, at in options {
    @candidates[at] = before[index]
    @is_open[at] = true
  }
}

// The open candidates at each part.
fn Search.takers(self) -> Map<Int, List<Size>> {
  var takers = Map<Int, List<Size>>()
  for at, candidate in @candidates {
    if not @is_open[at] { continue }
    for part in candidate.parts() { takers.get_or_insert(part, []).push(at) }
  }

  takers
}

fn Search.can_reach_input(self, load: Equation, takers: Map<Int, List<Size>>) -> Bool {
  graph.first_reachable(
    load.parts(),
    part => part == @input,
    part => {
      options = takers.get(part) else return []
      options.flat_map(at => @candidates[at].parts())
    },
  ) is not none
}
