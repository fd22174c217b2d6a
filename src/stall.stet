// Finds what stops the input, when sets or brakes keep it from turning.
import ./forest { Forest }
import ./gearbox { Gearbox }
import ./joints
import ./linkage { Joint }
import ./torque

// Joints that are enough to stop an input that can't turn, with none to spare.
pub fn stoppers(box: Gearbox, engaged: [Size]) -> List<Joint> {
  links = linkage.links_of(box, box.without_brakes(engaged))
  brakes = engaged.filter(clutch => box.clutches[clutch].grip is :brake(_))
  suspects = brakes.map(brake => Joint.clutch(brake)) + joints.sets_of(box)
  tagged = suspects.map(joint => joints.equation_of(box, joint))
  var system = joints.system_of(box, links.map(link => link.joint))
  for tag, equation in tagged { system.add(equation.tagged(tag)) }
  stall = system.stall() else panic("the input can't turn")

  // The links of a tree leave no second way, which could be spared.
  forest = Forest.of(box, links)
  ports = torque.ports_of(box, forest, tagged, stall)
  tree = Set.of(ports.flat_map(port => forest.walk_to(port.shaft, links))).map(at => copy links[at])
  stall.tags().map(((tag, _)) => suspects[tag]) + torque.carriers(box, tree, ports)
}
