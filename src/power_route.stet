// Finds the joints that carry the power, in a gearbox with sets or brakes that drives its output.
import ./balances
import ./equations { Equation }
import ./forest { Forest }
import ./gearbox { Gearbox }
import ./joints
import ./linkage { Joint }
import ./torque

// If there's a choice, they're the ways through the fewest sets, and all the shortest ways between
// those sets.
pub fn find(box: Gearbox, engaged: [Size], held: [Bool]) -> List<Joint> {
  sets = joints.sets_of(box).map(set => joints.equation_of(box, set))
  system = joints.system_of(box, linkage.links_of(box, engaged).map(link => link.joint))
  var fewest = List<Equation>()
  balances.find(system, box.output, sets, balance => {
    if fewest.first() is some(best) and best.tags().size > balance.tags().size { fewest.clear() }
    if fewest.first().map(best => best.tags().size == balance.tags().size) else true {
      fewest.push(balance)
    }
  })

  links = linkage.links_of(box, box.without_brakes(engaged))
  forest = Forest.of(box, links)
  tagged = sets + [joints.load_on(box.output)]
  var found = Set<Joint>()
  for balance in fewest {
    for (tag, _) in balance.tags() {
      if tag < sets.size { _ = found.add(:set(tag)) }
    }

    ports = torque.ports_of(box, forest, tagged, balance)
    found.extend(torque.carriers(box, links, ports.filter(port => not held[port.shaft])))
  }

  found.keys()
}
