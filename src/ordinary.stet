// Works out what a gearbox's ordinary meshes and clutches do by themselves. drive.stet adds its
// planetary sets and brakes.
import ./flow { Conflict, Flow }
import ./forest { Circuit, Forest }
import ./gearbox { Gearbox }
import ./linkage { Link }
import ./motion { has_ratio, is_possible }
import ./ratio { Ratio }
import ./routes

pub fn follow_links(box: Gearbox, engaged: [Size]) -> Flow {
  // Only sets and brakes hold anything still.
  claim result.verdict is not :stalled | :held
  claim result.held.size == result.turns.size and every is_held in result.held { not is_held }

  // However the gearbox turns, it has the ratio that's reported.
  claim if result.verdict is :drives(ratio) {
    every speeds: List<Ratio> {
      if is_possible(box, engaged, speeds) { has_ratio(speeds, box.output, box.input, ratio) }
    }
  }

  // It's marked as locked just when there's no way for all its parts to turn.
  claim if result.verdict is :locked(_) {
    every speeds: List<Ratio> { not is_possible(box, engaged, speeds) }
  }

  claim if result.verdict is not :locked(_) {
    any speeds: List<Ratio> { is_possible(box, engaged, speeds) }
  }

  // Each part that's said to be driven has the speed and the direction that are reported.
  claim result.turns.size == box.shafts.size + box.gears.size
  claim every part, turns in result.turns {
    if turns is some(speed) { motion.is_forced(box, engaged, part, speed) }
  }

  // In a lock nothing is. Otherwise the parts that aren't driven are really free of the input, and
  // it's in neutral just when the output is one of them.
  claim if result.verdict is :locked(_) {
    every turns in result.turns { turns is none }
  } else {
    (every part, turns in result.turns { (turns is none) == motion.is_free(box, engaged, part) })
      and (result.verdict is :neutral) == motion.is_free(box, engaged, box.output)
  }

  // A drive's route has every joint of every shortest way to the output, and no other.
  claim if result.verdict is :drives(_) {
    routes.are_shortest(linkage.links_of(box, engaged), result.route, box.input, box.output)
  }

  // The route has no hole: its joints would give that ratio even without the rest.
  claim if result.verdict is :drives(ratio) {
    every speeds: List<Ratio> {
      if every joint in result.route { joint.allows(box, speeds) } {
        has_ratio(speeds, box.output, box.input, ratio)
      }
    }
  }

  // No route goes through an open clutch, or from a loose gear to its shaft without one.
  claim every joint in result.route {
    any a: Int, b: Int { joint.ties(box, engaged, a, b) }
  }

  claim if result.verdict is :neutral { result.route.is_empty() }

  // A lock names two different speeds, and its route would jam even without the other joints.
  claim if result.verdict is :locked(conflict) {
    not conflict.first.equals(conflict.second) and every speeds: List<Ratio> {
      any joint in result.route { not joint.allows(box, speeds) }
    }
  }

  links = linkage.links_of(box, engaged)
  forest = Forest.of(box, links)
  held = List.filled(forest.speeds.size, false)
  if worst_broken_link(box, links, forest) is some(broken) {
    circuit = forest.circuit(broken, links)
    driver = forest.roots[links[broken].a] else panic("every part is in a tree")
    return Flow {
      verdict: :locked(find_conflict(box, links, driver, circuit)),
      route: circuit.walk[circuit.stem..].map(index => links[index].joint),
      turns: forest.speeds.map(_ => none),
      held,
    }
  }

  // With no link broken, the trees' own speeds are a way for everything to turn.
  prove is_possible(box, engaged, forest.speeds)
  prove every part in 0..forest.roots.size {
    if not forest.is_under(box.input, part) { motion.is_free(box, engaged, part) }
  } by {
    other_trees_are_free(box, engaged, links, forest, part)
  }

  turns = List.filled_by(forest.speeds.size, part => if forest.roots[part] == box.input {
    some(forest.speeds[part])
  } else {
    none
  })

  if forest.roots[box.output] != box.input {
    return Flow { verdict: :neutral, route: [], turns, held }
  }

  walk = forest.walk_to(box.output, links)
  ratio = linkage.ratio_along(links, box.output, walk.reversed(), box.input)
  Flow {
    verdict: :drives(ratio),
    route: forest.shortest_routes(box.input, box.output, links),
    turns,
    held,
  }
}

// The trees that the input isn't in could just as well all turn the other way.
proof fn other_trees_are_free(
  box: Gearbox,
  engaged: [Size],
  links: [Link],
  forest: Forest,
  part: Int,
) {
  require every speeds: List<Ratio> {
    linkage.all_allow(links, speeds) == is_possible(box, engaged, speeds)
  }

  require forest.roots.size == forest.speeds.size and 0 <= part < forest.speeds.size
  require every link in links {
    0 <= link.a < forest.roots.size and 0 <= link.b < forest.roots.size
  }

  require forest.has_tree(box.input, links) and linkage.all_allow(links, forest.speeds)
  require not forest.is_under(box.input, part)
  claim motion.is_free(box, engaged, part)

  speeds = forest.speeds
  reversed = range_list(0, speeds.size)
    .map(at => if forest.is_under(box.input, at) { speeds[at] } else { speeds[at].opposite() })
  prove every at: Int { motion.bottom(reversed, at) == motion.bottom(speeds, at) }
  prove every at in 0..speeds.size {
    motion.top(reversed, at)
      == if forest.is_under(box.input, at) {
        motion.top(speeds, at)
      } else {
        -motion.top(speeds, at)
      }
  }

  prove every link in links { link.allows(reversed) }

  // Both motions are possible, and no one ratio fits the part in both.
  prove every turns: Ratio {
    not (has_ratio(speeds, box.input, part, turns) and has_ratio(reversed, box.input, part, turns))
  }
}

// A jam that stops the input matters more than one elsewhere.
fn worst_broken_link(box: Gearbox, links: [Link], forest: Forest) -> Size? {
  claim if result is none { linkage.all_allow(links, forest.speeds) }

  broken = try links.find_where(link => not link.is_met_by(forest.speeds))
  links.find_where(link => forest.roots[link.a] == box.input and not link.is_met_by(forest.speeds))
    else broken
}

// Every part on the loop has two speeds demanded of it, one from each side. This names the output
// if it can, and otherwise the shaft that's farthest from the driver.
fn find_conflict(box: Gearbox, links: [Link], driver: Int, circuit: Circuit) -> Conflict {
  claim not result.first.equals(result.second)
  claim every speeds: List<Ratio> { not linkage.allow_along(links, circuit.walk, speeds) }

  walk = circuit.walk
  var parts: List<Int> = [driver]
  for at, index in walk { parts.push(links[index].other_end(parts[at])) }
  on_loop = List.filled_by(walk.size - 2 * circuit.stem, step => circuit.stem + step)
  cut = on_loop.max_by(
    at => (
      parts[at] < box.shafts.size,
      parts[at] == box.output and parts[at] != driver,
      min(at, walk.size - at),
    )
  ) else panic("a loop has links")

  part = parts[cut]
  first = linkage.ratio_along(links, driver, walk[..cut], part)
  second = linkage.ratio_along(links, driver, walk[cut..].reversed(), part)
  if first.equals(second) { panic("the two sides of a broken loop disagree") }
  prove every speeds: List<Ratio> { not linkage.allow_along(links, walk, speeds) } by {
    motion.same_fraction(
      speeds,
      driver,
      part,
      first.top.value(),
      first.bottom.value(),
      second.top.value(),
      second.bottom.value(),
    )
  }

  Conflict { part, driver, first, second }
}
