// Works out what a gearbox does with some of its clutches engaged.
import ./gearbox { Gearbox }
import ./linkage { Joint, Link }
import ./motion { has_ratio, is_possible }
import ./ratio { Ratio }

// Two different speeds that are demanded of one part, in turns for each turn of `driver`.
pub data Conflict { part: Int, driver: Int, first: Ratio, second: Ratio }

// A ratio is the input's turns for each turn of the output, and is negative if they're opposed.
pub type Verdict = drives(Ratio) | neutral | locked(Conflict)

pub data Flow {
  verdict: Verdict,
  route: List<Joint>,   // What carries the power, or in a locked gearbox, the two rival demands.
  turns: List<Ratio?>,  // Each part's turns for one of the input, or none if it isn't driven.
}

// Each group of linked parts, as a tree from one root that's given a speed of 1.
type Forest {
  touching: List<List<Size>>,  // The links at each part.
  roots: List<Int?>,
  links_up: List<Size?>,
  depths: List<Int>,  // The fewest links between each part and its root.
  speeds: List<Ratio>,
}

fn grow_forest(box: Gearbox, links: [Link]) -> Forest {
  count = linkage.part_count(box)
  var touching = List.filled(count, List<Size>())
  for index, link in links {
    touching[link.a].push(index)
    touching[link.b].push(index)
  }

  var forest = Forest {
    touching,
    roots: List.filled_by(count, _ => none),
    links_up: List.filled_by(count, _ => none),
    depths: List.filled(count, 0),
    speeds: List.filled(count, Ratio.one()),
  }

  forest.grow(box.input, links)
  forest.grow(box.output, links)
  for part in 0..count { forest.grow(part, links) }
  forest
}

fn Forest.grow(edit self, root: Int, links: [Link]) {
  if @roots[root] is not none { return }
  @roots[root] = root
  var waiting = Deque<Int>()
  waiting.push_back(root)
  while waiting.pop_front() is some(part) {
    for index in copy @touching[part] {
      next = links[index].other_end(part)
      if @roots[next] is not none { continue }
      @roots[next] = root
      @links_up[next] = index
      @depths[next] = @depths[part] + 1
      @speeds[next] = links[index].pass_on(part, @speeds[part])
      waiting.push_back(next)
    }
  }
}

// Returns the links that lead from a part's root to the part.
fn Forest.walk_to(self, end: Int, links: [Link]) -> List<Size> {
  var walk = List<Size>(), part = end
  while @links_up[part] is some(index) {
    walk.push(index)
    part = links[index].other_end(part)
  }

  walk.reversed()
}

// A walk from a root, across a link that isn't in the tree, and back. Its first `stem` links are
// also its last, and the rest make a loop.
type Circuit { walk: List<Size>, stem: Int }

fn Forest.circuit(self, closing: Size, links: [Link]) -> Circuit {
  out = @walk_to(links[closing].a, links)
  back = @walk_to(links[closing].b, links)
  var stem = 0
  while stem < min(out.size, back.size) and out[stem] == back[stem] { stem += 1 }
  Circuit { walk: out + [closing] + back.reversed(), stem }
}

pub fn trace(box: Gearbox, engaged: [Size]) -> Flow {
  // However the gearbox turns, it has the ratio that's reported.
  claim if result.verdict is :drives(ratio) {
    every speeds: List<Ratio> {
      if is_possible(box, engaged, speeds) { has_ratio(speeds, box.output, box.input, ratio) }
    }
  }

  // It's marked as locked just when there's no way for all its parts to turn.
  claim if result.verdict is :locked(_) {
    every speeds: List<Ratio> { not is_possible(box, engaged, speeds) }
  }

  claim if result.verdict is not :locked(_) {
    any speeds: List<Ratio> { is_possible(box, engaged, speeds) }
  }

  links = linkage.links_of(box, engaged)
  forest = grow_forest(box, links)
  if worst_broken_link(box, links, forest) is some(broken) {
    circuit = forest.circuit(broken, links)
    driver = forest.roots[links[broken].a] else panic("every part is in a tree")
    return Flow {
      verdict: :locked(find_conflict(box, links, driver, circuit)),
      route: circuit.walk[circuit.stem..].map(index => links[index].joint),
      turns: forest.speeds.map(_ => none),
    }
  }

  // With no link broken, the trees' own speeds are a way for everything to turn.
  prove is_possible(box, engaged, forest.speeds)
  turns = List.filled_by(forest.speeds.size, part => if forest.roots[part] == box.input {
    some(forest.speeds[part])
  } else {
    none
  })

  if forest.roots[box.output] != box.input { return Flow { verdict: :neutral, route: [], turns } }
  walk = forest.walk_to(box.output, links)
  ratio = linkage.ratio_along(links, box.output, walk.reversed(), box.input)
  Flow { verdict: :drives(ratio), route: shortest_routes(box.output, links, forest), turns }
}

// A jam that stops the input matters more than one elsewhere.
fn worst_broken_link(box: Gearbox, links: [Link], forest: Forest) -> Size? {
  claim if result is none { linkage.all_allow(links, forest.speeds) }

  broken = try links.find_where(link => not link.is_met_by(forest.speeds))
  links.find_where(link => forest.roots[link.a] == box.input and not link.is_met_by(forest.speeds))
    else broken
}

// Every part on the loop has two speeds demanded of it, one from each side. This names the output
// if it can, and otherwise the shaft that's farthest from the driver.
fn find_conflict(box: Gearbox, links: [Link], driver: Int, circuit: Circuit) -> Conflict {
  claim every speeds: List<Ratio> { not linkage.all_allow(links, speeds) }

  walk = circuit.walk
  var parts: List<Int> = [driver]
  for at, index in walk { parts.push(links[index].other_end(parts[at])) }
  on_loop = List.filled_by(walk.size - 2 * circuit.stem, step => circuit.stem + step)
  cut = on_loop.max_by(
    at => (
      parts[at] < box.shafts.size,
      parts[at] == box.output and parts[at] != driver,
      min(at, walk.size - at),
    )
  ) else panic("a loop has links")

  part = parts[cut]
  first = linkage.ratio_along(links, driver, walk[..cut], part)
  second = linkage.ratio_along(links, driver, walk[cut..].reversed(), part)
  if first.equals(second) { panic("the two sides of a broken loop disagree") }
  prove every speeds: List<Ratio> { not linkage.all_allow(links, speeds) } by {
    motion.same_fraction(
      speeds,
      driver,
      part,
      first.top.value(),
      first.bottom.value(),
      second.top.value(),
      second.bottom.value(),
    )
  }

  Conflict { part, driver, first, second }
}

// Power divides among routes that are equally short, as with twin countershafts. Longer ones are
// left out, since those would include each loose gear that only idles between the two.
fn shortest_routes(output: Int, links: [Link], forest: Forest) -> List<Joint> {
  var route = List<Joint>(), ends = Set.of([output])
  while not ends.is_empty() {
    var earlier = Set<Int>()
    for part in ends {
      for index in forest.touching[part] {
        other = links[index].other_end(part)
        if forest.depths[other] < forest.depths[part] {
          route.push(links[index].joint)
          _ = earlier.add(other)
        }
      }
    }

    ends = earlier
  }

  route
}
