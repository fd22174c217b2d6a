// Follows torque through the meshes, keys and clutches of a gearbox whose ordinary parts don't jam.
//
// A balance of torques says what the loaded sets and brakes put on each shaft. The links carry that
// from the shafts where it's put in to those where it's taken out.
import big { Integer }
import graph
import ./equations { Equation, Term }
import ./forest { Forest }
import ./gearbox { Gearbox }
import ./indexes { counting }
import ./linkage { Joint, Link }

// The power that something other than a link puts into a shaft, as the fraction top / bottom.
pub type Port { pub readonly shaft: Int, top: Integer, bottom: Integer }

// The shafts on which a balance of these tagged equations leaves a torque. Each has the power that
// it would take in if its tree's root had a speed of 1.
pub fn ports_of(box: Gearbox, forest: Forest, tagged: [Equation], balance: Equation) -> List<Port> {
  torques = [Term { unknown: box.input, factor: balance.factor_of(box.input).neg() }]
    + balance.tags().flat_map(((tag, share)) => equations.scaled(tagged[tag].terms, share))
  Equation.of(torques).terms.map(torque => {
    speed = forest.speeds[torque.unknown]
    Port { shaft: torque.unknown, top: torque.factor.mul(speed.top), bottom: speed.bottom }
  })
}

fn network_of(box: Gearbox, links: [Link]) -> graph.Network {
  graph.Network.undirected(linkage.part_count(box), links.map(link => (link.a, link.b)))
    else panic("links join the gearbox's parts")
}

// The links on the shortest ways from each port that gives power to each that takes it.
pub fn carriers(box: Gearbox, links: [Link], ports: [Port]) -> List<Joint> {
  network = network_of(box, links)
  costs = links.map(_ => u32(1))
  paths = ports.map(port => network.shortest_paths([port.shaft], costs))
  var crossed = Set<(Int, Bool)>()  // A link, and whether that was from its a to its b.
  for from, source in ports {
    for to, sink in ports {
      if source.top.negative or not sink.top.negative { continue }
      length = paths[from].cost(sink.shaft) else continue
      for at, link in links {
        for (near, far) in [(link.a, link.b), (link.b, link.a)] {
          (some(before), some(after)) = (paths[from].cost(near), paths[to].cost(far)) else continue
          if before + 1 + after == length { _ = crossed.add((at, near == link.a)) }
        }
      }
    }
  }

  counting(links.size)
    .filter(at => match (crossed.has((at, true)), crossed.has((at, false))) {
      (true, true) => not is_slack(box, links, at, ports)
      (forward, backward) => forward or backward
    })
    .map(at => links[at].joint)
}

// Whether this is the only link between two sides that each use up their own power.
fn is_slack(box: Gearbox, links: [Link], at: Int, ports: [Port]) -> Bool {
  side = network_of(box, links[..at] + links[at + 1..]).graph.reached([links[at].a])
  var top = Integer.from_int(0), bottom = Integer.from_int(1)
  for port in ports.filter(each => side[each.shaft]) {
    top = top.mul(port.bottom).add(port.top.mul(bottom))
    bottom = bottom.mul(port.bottom)
  }

  not side[links[at].b] and top.is_zero()
}
