// Follows the links outward from the input, and then through each group that it doesn't reach.
import ./gearbox { Gearbox }
import ./linkage { Joint, Link }
import ./ratio { Ratio }

// Each group of linked parts, as a tree from one root that's given a speed of 1.
pub type Forest {
  touching: List<List<Size>>,  // The links at each part.
  pub readonly roots: List<Int?>,
  links_up: List<Size?>,
  depths: List<Int>,  // The fewest links between each part and its root.
  pub readonly speeds: List<Ratio>,
}

pub fn Forest.of(box: Gearbox, links: [Link]) -> Forest {
  count = linkage.part_count(box)
  var touching = List.filled(count, List<Size>())
  for index, link in links {
    touching[link.a].push(index)
    touching[link.b].push(index)
  }

  var forest = Forest {
    touching,
    roots: List.filled_by(count, _ => none),
    links_up: List.filled_by(count, _ => none),
    depths: List.filled(count, 0),
    speeds: List.filled(count, Ratio.one()),
  }

  forest.grow(box.input, links)
  forest.grow(box.output, links)
  for part in 0..count { forest.grow(part, links) }
  forest
}

fn Forest.grow(edit self, root: Int, links: [Link]) {
  if @roots[root] is not none { return }
  @roots[root] = root
  var waiting = Deque<Int>()
  waiting.push_back(root)
  while waiting.pop_front() is some(part) {
    for index in copy @touching[part] {
      next = links[index].other_end(part)
      if @roots[next] is not none { continue }
      @roots[next] = root
      @links_up[next] = index
      @depths[next] = @depths[part] + 1
      @speeds[next] = links[index].pass_on(part, @speeds[part])
      waiting.push_back(next)
    }
  }
}

// Returns the links that lead from a part's root to the part.
pub fn Forest.walk_to(self, end: Int, links: [Link]) -> List<Size> {
  var walk = List<Size>(), part = end
  while @links_up[part] is some(index) {
    walk.push(index)
    part = links[index].other_end(part)
  }

  walk.reversed()
}

// A walk from a root, across a link that isn't in the tree, and back. Its first `stem` links are
// also its last, and the rest make a loop.
pub data Circuit { walk: List<Size>, stem: Int }

pub fn Forest.circuit(self, closing: Size, links: [Link]) -> Circuit {
  out = @walk_to(links[closing].a, links)
  back = @walk_to(links[closing].b, links)
  var stem = 0
  while stem < min(out.size, back.size) and out[stem] == back[stem] { stem += 1 }
  Circuit { walk: out + [closing] + back.reversed(), stem }
}

// Power divides among routes that are equally short, as with twin countershafts. Longer ones are
// left out, since those would include each loose gear that only idles between the two.
pub fn Forest.shortest_routes(self, output: Int, links: [Link]) -> List<Joint> {
  var route = List<Joint>(), ends = Set.of([output])
  while not ends.is_empty() {
    var earlier = Set<Int>()
    for part in ends {
      for index in @touching[part] {
        other = links[index].other_end(part)
        if @depths[other] < @depths[part] {
          route.push(links[index].joint)
          _ = earlier.add(other)
        }
      }
    }

    ends = earlier
  }

  route
}
