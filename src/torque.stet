// Finds the joints that take a load, in a gearbox with sets or brakes whose ordinary parts don't
// jam.
//
// The balance of torques says which sets are loaded, and what they put on each shaft. Meshes, keys
// and clutches carry that from the shafts where it's put in to those where it's taken out.
import big { Integer }
import graph
import ./balances
import ./equations { Equation, System, Term }
import ./forest { Forest }
import ./gearbox { Gearbox }
import ./indexes { counting }
import ./joints
import ./linkage { Joint, Link }

// The power that something other than a link puts into a shaft, as the fraction top / bottom.
type Port { shaft: Int, top: Integer, bottom: Integer }

// The joints that carry the power in a gearbox that drives its output. If there's a choice, those
// are the ways through the fewest sets, and all the shortest ways between them.
pub fn route(box: Gearbox, engaged: [Size], held: [Bool]) -> List<Joint> {
  sets = joints.sets_of(box).map(set => joints.equation_of(box, set))
  system = joints.system_of(box, linkage.links_of(box, engaged).map(link => link.joint))
  var fewest = List<Equation>()
  balances.find(system, box.output, sets, balance => {
    if fewest.first() is some(best) and best.tags().size > balance.tags().size { fewest.clear() }
    if fewest.first().map(best => best.tags().size == balance.tags().size) else true {
      fewest.push(balance)
    }
  })

  links = linkage.links_of(box, box.without_brakes(engaged))
  forest = Forest.of(box, links)
  tagged = sets + [joints.standing_still(box.output)]
  var found = Set<Joint>()
  for balance in fewest {
    for (tag, _) in balance.tags() {
      if tag < sets.size { _ = found.add(:set(tag)) }
    }

    ports = ports_of(box, forest, tagged, balance)
    found.extend(carriers(box, links, ports.filter(port => not held[port.shaft])))
  }

  found.keys()
}

// Joints that are enough to stop an input that can't turn, with none to spare.
pub fn stoppers(box: Gearbox, engaged: [Size]) -> List<Joint> {
  links = linkage.links_of(box, box.without_brakes(engaged))
  brakes = engaged.filter(clutch => box.clutches[clutch].grip is :brake(_))
  suspects = brakes.map(brake => Joint.clutch(brake)) + joints.sets_of(box)
  tagged = suspects.map(joint => joints.equation_of(box, joint))
  var system = joints.system_of(box, links.map(link => link.joint))
  for tag, equation in tagged { system.add(equation.tagged(tag)) }
  stall = system.stall() else panic("the input can't turn")

  // The links of a tree leave no second way, which could be spared.
  forest = Forest.of(box, links)
  ports = ports_of(box, forest, tagged, stall)
  tree = Set.of(ports.flat_map(port => forest.walk_to(port.shaft, links))).map(at => copy links[at])
  stall.tags().map(((tag, _)) => suspects[tag]) + carriers(box, tree, ports)
}

// The shafts on which a balance of these tagged equations leaves a torque. Each has the power that
// it would take in if its tree's root had a speed of 1.
fn ports_of(box: Gearbox, forest: Forest, tagged: [Equation], balance: Equation) -> List<Port> {
  torques = [Term { unknown: box.input, factor: balance.factor_of(box.input).neg() }]
    + balance.tags().flat_map(((tag, share)) => equations.scaled(tagged[tag].terms, share))
  Equation.of(torques).terms.map(torque => {
    speed = forest.speeds[torque.unknown]
    Port { shaft: torque.unknown, top: torque.factor.mul(speed.top), bottom: speed.bottom }
  })
}

fn network_of(box: Gearbox, links: [Link]) -> graph.Network {
  graph.Network.undirected(linkage.part_count(box), links.map(link => (link.a, link.b)))
    else panic("links join the gearbox's parts")
}

// The links on the shortest ways from each port that gives power to each that takes it.
fn carriers(box: Gearbox, links: [Link], ports: [Port]) -> List<Joint> {
  network = network_of(box, links)
  costs = links.map(_ => u32(1))
  paths = ports.map(port => network.shortest_paths([port.shaft], costs))
  var crossed = Set<(Int, Bool)>()  // A link, and whether that was from its a to its b.
  for from, source in ports {
    for to, sink in ports {
      if source.top.negative or not sink.top.negative { continue }
      length = paths[from].cost(sink.shaft) else continue
      for at, link in links {
        for (near, far) in [(link.a, link.b), (link.b, link.a)] {
          (some(before), some(after)) = (paths[from].cost(near), paths[to].cost(far)) else continue
          if before + 1 + after == length { _ = crossed.add((at, near == link.a)) }
        }
      }
    }
  }

  counting(links.size)
    .filter(at => match (crossed.has((at, true)), crossed.has((at, false))) {
      (true, true) => not is_slack(box, links, at, ports)
      (forward, backward) => forward or backward
    })
    .map(at => links[at].joint)
}

// Whether this is the only link between two sides that each use up their own power.
fn is_slack(box: Gearbox, links: [Link], at: Int, ports: [Port]) -> Bool {
  side = network_of(box, links[..at] + links[at + 1..]).graph.reached([links[at].a])
  var top = Integer.from_int(0), bottom = Integer.from_int(1)
  for port in ports.filter(each => side[each.shaft]) {
    top = top.mul(port.bottom).add(port.top.mul(bottom))
    bottom = bottom.mul(port.bottom)
  }

  not side[links[at].b] and top.is_zero()
}

// Something that can put a torque on a part.
pub type Load = input | output | joint(Joint)

// Every way in which some loads can balance on all the parts, however they're shared. A load's
// torques are in proportion to the factors of its equation, so each has one unknown.
pub type Torques { unknowns: Map<Load, Int>, equations: List<Equation>, system: System }

pub fn Torques.of(box: Gearbox, loads: [Load]) -> Torques {
  var unknowns = Map<Load, Int>(), on_parts = List.filled(linkage.part_count(box), List<Term>())
  each_load = loads.map(load => match load {
    :input => joints.standing_still(box.input)
    :output => joints.standing_still(box.output)
    :joint(joint) => joints.equation_of(box, joint)
  })

  for unknown, equation in each_load {
    unknowns[loads[unknown]] = unknown
    for each in equation.terms { on_parts[each.unknown].push(Term { ..each, unknown }) }
  }

  system = System.of(unknowns[:input], on_parts.map(terms => Equation.of(terms)))
  Torques { unknowns, equations: each_load, system }
}

// Given all the loads on a shaft in their order, returns whether it can have any torque in it after
// each one.
pub fn Torques.along(self, shaft: Size, loads: [Load]) -> List<Bool> {
  // The tag keeps track of how the sum has been scaled.
  var sum = Equation.of([]).tagged(0), found = List<Bool>()
  for load in loads {
    unknown = @unknowns[load]
    (_, scale) = sum.tags()[0]
    factor = @equations[unknown].factor_of(shaft).mul(scale)
    sum = @system.reduce(Equation.of(sum.terms + [Term { unknown, factor }]))
    found.push(not sum.parts().is_empty())
  }

  found
}
