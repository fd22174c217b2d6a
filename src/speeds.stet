// Finds and names the speeds of a gearbox whose designer listed none.
import graph
import ./gearbox { Gearbox, Speed }
import ./linkage
import ./power
import ./ratio { Ratio }

pub data TooManySpeeds { limit: Int }

// Parts that are always linked make a group, and a clutch is a bridge between two groups. So a
// speed is a path of bridges from the input's group to the output's that visits no group twice.
type PathSearch {
  bridges: Map<Int, List<(Size, Int)>>,  // Each group's clutches, and the groups that they lead to.
  goal: Int,
  limit: Int,
  visited: Set<Int> = Set(),
  path: List<Size> = [],
  found: List<List<Size>> = [],
}

// Returns each combination that connects the input to the output with no clutch to spare.
fn connecting_combinations(box: Gearbox, limit: Int) -> List<List<Size>> {
  var groups = graph.UnionFind.new()
  for link in linkage.links_of(box, []) { _ = groups.union(link.a, link.b) }

  var search = PathSearch { bridges: Map(), goal: groups.find(box.output), limit }
  for clutch in 0..box.clutches.size {
    link = linkage.clutch_link(box, clutch)
    (a, b) = (groups.find(link.a), groups.find(link.b))
    search.bridges.get_or_insert(a, []).push((clutch, b))
    search.bridges.get_or_insert(b, []).push((clutch, a))
  }

  search.visit(groups.find(box.input))
  search.found
}

fn PathSearch.visit(edit self, group: Int) {
  if group == @goal {
    if @found.size >= @limit { fail TooManySpeeds { limit: @limit } }
    @found.push(@path.sorted())
    return
  }

  _ = @visited.add(group)

  // Without this, a maze of clutches that leads nowhere would take exponential time.
  hopeful = graph.reachable([@goal], from => @exits(from).map(((_, to)) => to))
  for (clutch, next) in @exits(group) {
    if not hopeful.has(next) { continue }
    @path.push(clutch)
    @visit(next)
    _ = @path.pop()
  }

  _ = @visited.swap_remove(group)
}

fn PathSearch.exits(self, group: Int) -> List<(Size, Int)> {
  bridges = @bridges.get(group) else return []
  bridges.filter(((_, to)) => not @visited.has(to))
}

// Forward speeds come first, from the lowest gear up, and then R, or R1, R2 and so on. Locked ones
// have no ratio, and come last, as X or X1, X2 and so on.
pub fn find(box: Gearbox, limit: Int) -> List<Speed> {
  var driving = List<(Ratio, List<Size>)>(), locked = List<List<Size>>()
  for clutches in connecting_combinations(box, limit) {
    match power.trace(box, clutches).verdict {
      :drives(ratio) => driving.push((ratio, clutches))
      :locked(_) => locked.push(clutches)
      :neutral | :stalled | :held => panic("a path of clutches connects the input to the output")
    }
  }

  driving.sort_with((a, b) => a.0.is_larger_than(b.0))
  var along = List<List<Size>>(), against = List<List<Size>>()
  for (ratio, clutches) in driving {
    edit side = if ratio.is_negative() { against } else { along }
    side.push(clutches)
  }

  (forward, backward) = if is_more_forward(box, against, along) {
    (against, along)
  } else {
    (along, against)
  }

  numbered("", forward) + numbered("R", backward) + numbered("X", locked)
}

// Forward is the way that most speeds turn the output, since a gearbox with two shafts reverses in
// all of them. With as many each way, reverse is the one that takes the extra idlers.
fn is_more_forward(box: Gearbox, these: [List<Size>], others: [List<Size>]) -> Bool {
  if these.size != others.size { return these.size > others.size }
  these.sum(each => fewest_meshes(box, each)) < others.sum(each => fewest_meshes(box, each))
}

// The highlighted route won't do for this: it has the fewest joints, which may be more meshes.
fn fewest_meshes(box: Gearbox, engaged: [Size]) -> Int {
  links = linkage.links_of(box, engaged)
  network = graph.Network.undirected(linkage.part_count(box), links.map(link => (link.a, link.b)))
    else panic("links join the gearbox's parts")
  costs = links.map(link => u32(if link.joint is :mesh(_) { 1 } else { 0 }))
  path = network.shortest_path(box.input, box.output, costs) else panic("a speed drives the output")
  path.cost
}

fn numbered(prefix: Str, combinations: [List<Size>]) -> List<Speed> {
  is_alone = combinations.size == 1 and not prefix.is_empty()
  List.filled_by(combinations.size, index => Speed {
    name: if is_alone { "{prefix}" } else { "{prefix}{index + 1}" },
    clutches: combinations[index],
  })
}
