// Finds and names the speeds of a gearbox whose designer listed none.
import graph
import ./balances
import ./drive
import ./gearbox { Gearbox, Speed }
import ./joints
import ./linkage
import ./ratio { Ratio }

pub data TooManySpeeds { limit: Int }

// Parts that are always linked make a group, and a clutch is a bridge between two groups. So a
// speed is a path of bridges from the input's group to the output's that visits no group twice.
type PathSearch {
  bridges: Map<Int, List<(Size, Int)>>,  // Each group's clutches, and the groups that they lead to.
  goal: Int,
  limit: Int,
  visited: Set<Int> = Set(),
  path: List<Size> = [],
  found: List<List<Size>> = [],
}

fn groups_of(box: Gearbox) -> graph.UnionFind {
  var groups = graph.UnionFind.new()
  for link in linkage.links_of(box, []) { _ = groups.union(link.a, link.b) }
  groups
}

// Returns each combination that connects the input to the output with no clutch to spare.
fn connecting_combinations(box: Gearbox, limit: Int) -> List<List<Size>> {
  var groups = groups_of(box)
  var search = PathSearch { bridges: Map(), goal: groups.find(box.output), limit }
  for clutch in 0..box.clutches.size {
    link = linkage.clutch_link(box, clutch)
    (a, b) = (groups.find(link.a), groups.find(link.b))
    search.bridges.get_or_insert(a, []).push((clutch, b))
    search.bridges.get_or_insert(b, []).push((clutch, a))
  }

  search.visit(groups.find(box.input))
  search.found
}

fn PathSearch.visit(edit self, group: Int) {
  if group == @goal {
    if @found.size >= @limit { fail TooManySpeeds { limit: @limit } }
    @found.push(@path.sorted())
    return
  }

  _ = @visited.add(group)

  // Without this, a maze of clutches that leads nowhere would take exponential time.
  hopeful = graph.reachable([@goal], from => @exits(from).map(((_, to)) => to))
  for (clutch, next) in @exits(group) {
    if not hopeful.has(next) { continue }
    @path.push(clutch)
    @visit(next)
    _ = @path.pop()
  }

  _ = @visited.swap_remove(group)
}

fn PathSearch.exits(self, group: Int) -> List<(Size, Int)> {
  bridges = @bridges.get(group) else return []
  bridges.filter(((_, to)) => not @visited.has(to))
}

// With sets or brakes a speed isn't a path, but a balance of torques. Returns each combination that
// gives a ratio with nothing to spare.
fn balancing_combinations(box: Gearbox, limit: Int) -> List<List<Size>> {
  system = joints.system_of(box, joints.in_force(box, []))
  clutches = List.filled_by(box.clutches.size, clutch => joints.equation_of(box, :clutch(clutch)))
  groups = groups_of(box)
  var found = List<List<Size>>()
  balances.find(system, box.output, clutches, balance => {
    chosen = balance.tags().map(((tag, _)) => tag).filter(tag => tag < clutches.size).sorted()
    if closes_a_loop(box, copy groups, chosen) { return }
    if found.size >= limit { fail TooManySpeeds { limit } }
    found.push(chosen)
  })

  found.sorted()
}

// A loop of clutches that isn't spare is a jam, which stands in for a brake but gives no ratio.
fn closes_a_loop(box: Gearbox, take groups: graph.UnionFind, chosen: [Size]) -> Bool {
  for clutch in box.without_brakes(chosen) {
    link = linkage.clutch_link(box, clutch)
    if not groups.union(link.a, link.b) { return true }
  }

  false
}

// Forward speeds come first, from the lowest gear up, and then R, or R1, R2 and so on. Locked ones
// have no ratio, and come last, as X or X1, X2 and so on.
pub fn find(box: Gearbox, limit: Int) -> List<Speed> {
  combinations = if box.is_ordinary() {
    connecting_combinations(box, limit)
  } else if drive.trace(box, []).verdict is :locked(_) | :stalled {
    return numbered("X", [[]])
  } else {
    balancing_combinations(box, limit)
  }

  var driving = List<(Ratio, List<Size>)>(), locked = List<List<Size>>()
  for clutches in combinations {
    match drive.trace(box, clutches).verdict {
      :drives(ratio) => driving.push((ratio, clutches))
      :locked(_) => locked.push(clutches)
      :neutral | :stalled | :held => panic("each combination connects the input to the output")
    }
  }

  driving.sort_with((a, b) => a.0.is_larger_than(b.0))
  var along = List<List<Size>>(), against = List<List<Size>>()
  for (ratio, clutches) in driving {
    edit side = if ratio.is_negative() { against } else { along }
    side.push(clutches)
  }

  (forward, backward) = if is_more_forward(box, against, along) {
    (against, along)
  } else {
    (along, against)
  }

  numbered("", forward) + numbered("R", backward) + numbered("X", locked)
}

// Forward is the way that most speeds turn the output, since a gearbox with two shafts reverses in
// all of them. With as many each way, reverse is the one that takes the extra idlers.
fn is_more_forward(box: Gearbox, these: [List<Size>], others: [List<Size>]) -> Bool {
  if these.size != others.size { return these.size > others.size }
  these.sum(each => fewest_meshes(box, each)) < others.sum(each => fewest_meshes(box, each))
}

// The highlighted route won't do for this: it has the fewest joints, which may be more meshes.
fn fewest_meshes(box: Gearbox, engaged: [Size]) -> Int {
  steps = linkage.links_of(box, engaged).map(link => Step {
    ends: (link.a, link.b),
    meshes: if link.joint is :mesh(_) { 1 } else { 0 },
  }) + steps_through_sets(box, engaged)

  network = graph.Network.undirected(linkage.part_count(box), steps.map(step => step.ends))
    else panic("steps join the gearbox's parts")
  path = network.shortest_path(box.input, box.output, steps.map(step => step.meshes))
    else panic("a speed drives the output")
  path.cost
}

type Step { ends: (Int, Int), meshes: u32 }

// No way leads through a set that only idles, or through a member that's held.
fn steps_through_sets(box: Gearbox, engaged: [Size]) -> List<Step> {
  if box.sets.is_empty() { return [] }
  flow = drive.trace(box, engaged)
  system = joints.system_of(box, joints.in_force(box, engaged))
  var steps = List<Step>()
  for index, set in box.sets {
    if not flow.route.has(:set(index)) { continue }
    turns_as_one = system.reduce(joints.as_one(set.sun, set.ring)).terms.is_empty()
    for (a, b) in [(set.sun, set.ring), (set.ring, set.carrier), (set.carrier, set.sun)] {
      if flow.held[a] or flow.held[b] { continue }
      steps.push(Step { ends: (a, b), meshes: if turns_as_one { 0 } else { 2 } })
    }
  }

  steps
}

fn numbered(prefix: Str, combinations: [List<Size>]) -> List<Speed> {
  is_alone = combinations.size == 1 and not prefix.is_empty()
  List.filled_by(combinations.size, index => Speed {
    name: if is_alone { "{prefix}" } else { "{prefix}{index + 1}" },
    clutches: combinations[index],
  })
}
