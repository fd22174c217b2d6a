// Follows the links outward from the input, and then through each group that it doesn't reach.
part proofs/forest

import ./gearbox { Gearbox }
import ./linkage { Joint, Link }
import ./ratio { Ratio }
import ./routes { joins, leads }

// Each group of linked parts, as a tree from one root that's given a speed of 1.
pub type Forest {
  touching: List<List<Size>>,  // The links at each part.
  pub readonly roots: List<Int?>,
  links_up: List<Size?>,
  depths: List<Int>,  // The fewest links between each part and its root.
  pub readonly speeds: List<Ratio>,
}

pub spec fn Forest.is_under(self, root: Int, part: Int) -> Bool {
  0 <= part < @roots.size and @roots[part] is some(own) and own == root
}

// The links force each part in this root's tree to have the speed that's recorded.
pub spec fn Forest.has_forced_speeds(self, root: Int, links: [Link]) -> Bool {
  every part in 0..@roots.size {
    if @is_under(root, part) {
      part < @speeds.size and linkage.force(links, root, part, @speeds[part])
    }
  }
}

pub spec fn Forest.has_tree(self, root: Int, links: [Link]) -> Bool {
  @is_under(root, root)
    and lists_every_link(@touching, links)
    and @depth(root) == 0
    and @hangs_from(root, links)
    and @has_forced_speeds(root, links)
    and every link in links {
      @extends(root, link.a, link.b) and @extends(root, link.b, link.a)
    }
}

fn links_at_each_part(count: Int, links: [Link]) -> List<List<Size>> {
  claim result.size == count and lists_every_link(result, links)

  var touching = List.filled(count, List<Size>())
  for index, link in links {
    touching[link.a].push(index)
    touching[link.b].push(index)
  }

  touching
}

pub fn Forest.of(box: Gearbox, links: [Link]) -> Forest {
  claim result.roots.size == result.speeds.size == box.shafts.size + box.gears.size
  claim every link in links {
    0 <= link.a < result.roots.size and 0 <= link.b < result.roots.size
  }

  claim result.has_tree(box.input, links)

  count = linkage.part_count(box)
  var forest = Forest {
    touching: links_at_each_part(count, links),
    roots: List.filled_by(count, _ => none),
    links_up: List.filled_by(count, _ => none),
    depths: List.filled(count, 0),
    speeds: List.filled(count, Ratio.one()),
  }

  forest.grow(box.input, links)
  forest.grow(box.output, links)
  for part in 0..count {
    invariant lists_every_link(forest.touching, links) and forest.has_tree(box.input, links)

    forest.grow(part, links)
  }

  forest
}

fn Forest.grow(edit self, root: Int, links: [Link]) {
  proved require lists_every_link(@touching, links) and @has_room_for(@roots.size)
  claim @touching == old @touching and @has_room_for(old @roots.size)
  claim if (old self).is_bare() { @has_tree(root, links) }
  claim every other: Int {
    if (old self).has_tree(other, links) { @has_tree(other, links) }
  }

  if @roots[root] is not none { return }
  spec is_first = @is_bare()
  @roots[root] = root
  var waiting = Deque<Int>()
  waiting.push_back(root)
  while waiting.pop_front() is some(part) {
    invariant every each in waiting { @is_under(root, each) }
    invariant if is_first { @is_growing(root, links, waiting.items()) }

    for at, index in copy @touching[part] {
      invariant @grew_from(old self, root) and @is_under(root, root) and @is_under(root, part)
      invariant every each in waiting { @is_under(root, each) }
      invariant if is_first { @is_growing(root, links, [part] + waiting.items()) }
      invariant if is_first {
        every done in @touching[part][..at] {
          done < links.size and @extends(root, part, links[done].other_end(part))
        }
      }

      next = links[index].other_end(part)
      if @roots[next] is not none { continue }
      @roots[next] = root
      @links_up[next] = index
      @depths[next] = @depths[part] + 1
      @speeds[next] = links[index].pass_on(part, @speeds[part])
      waiting.push_back(next)
    }
  }
}

// Returns the links that lead from a part's root to the part.
pub fn Forest.walk_to(self, end: Int, links: [Link]) -> List<Size> {
  claim every root: Int {
    if @has_tree(root, links) and @is_under(root, end) {
      every step in result {
        step < links.size and routes.is_on_shortest(links, links[step], root, end)
      }
    }
  }

  var walk = List<Size>(), part = end
  while @links_up[part] is some(index) {
    invariant every root: Int {
      if @has_tree(root, links) and @is_under(root, end) {
        @feeds(root, end, links, part) and every step in walk {
          step < links.size and @is_downhill(root, end, links, links[step])
        }
      }
    }

    walk.push(index)
    part = links[index].other_end(part)
  }

  prove every link in links, root: Int {
    if @has_tree(root, links) and @is_under(root, end) and @is_downhill(root, end, links, link) {
      routes.is_on_shortest(links, link, root, end)
    }
  } by {
    downhill_is_shortest(self, root, end, links, link)
  }

  walk.reversed()
}

// A walk from a root, across a link that isn't in the tree, and back. Its first `stem` links are
// also its last, and the rest make a loop.
pub data Circuit { walk: List<Size>, stem: Int }

pub fn Forest.circuit(self, closing: Size, links: [Link]) -> Circuit {
  claim 0 <= result.stem <= result.walk.size
  claim every step in result.walk { result.walk[result.stem..].has(step) }

  out = @walk_to(links[closing].a, links)
  back = @walk_to(links[closing].b, links)
  var stem = 0
  while stem < min(out.size, back.size) and out[stem] == back[stem] { stem += 1 }

  Circuit { walk: out + [closing] + back.reversed(), stem }
}

// Power divides among routes that are equally short, as with twin countershafts. Longer ones are
// left out, since those would include each loose gear that only idles between the two.
pub fn Forest.shortest_routes(self, input: Int, output: Int, links: [Link]) -> List<Joint> {
  proved require @has_tree(input, links) and @is_under(input, output)
  claim routes.are_shortest(links, result, input, output)

  var route = List<Joint>(), ends = Set.of([output])
  spec var level = @depth(output)
  while not ends.is_empty() {
    invariant level <= @depth(output)
    invariant every part: Int {
      ends.has(part) == (@depth(part) == level and @feeds(input, output, links, part))
    }

    invariant level < 0 or any part: Int { ends.has(part) }
    invariant every joint in route { @carries(input, output, links, joint) }
    invariant every link in links, near: Int, far: Int {
      if @descends(input, link, near, far)
          and @feeds(input, output, links, far)
          and @depth(far) > level {
        route.has(link.joint)
      }
    }

    var earlier = Set<Int>()
    spec start = route
    for part in ends {
      invariant every joint in start { route.has(joint) }
      invariant every joint in route { @carries(input, output, links, joint) }
      invariant every near in earlier {
        @depth(near) == level - 1 and @feeds(input, output, links, near)
      }

      invariant every link in links, near: Int, far: Int {
        if @descends(input, link, near, far) and ends.has(far) and not _rest.has(far) {
          route.has(link.joint) and earlier.has(near)
        }
      }

      spec (route_before, earlier_before) = (route, earlier)
      for at, index in @touching[part] {
        invariant every joint in route_before { route.has(joint) }
        invariant every near in earlier_before { earlier.has(near) }
        invariant every joint in route { @carries(input, output, links, joint) }
        invariant every near in earlier {
          @depth(near) == level - 1 and @feeds(input, output, links, near)
        }

        invariant every done in @touching[part][..at], near: Int {
          if @descends(input, links[done], near, part) {
            route.has(links[done].joint) and earlier.has(near)
          }
        }

        other = links[index].other_end(part)
        if @depths[other] < @depths[part] {
          proof feeds_upward(self, input, output, links, links[index], other, part)
          route.push(links[index].joint)
          _ = earlier.add(other)
        }
      }
    }

    prove every near: Int {
      if @depth(near) == level - 1 and @feeds(input, output, links, near) { earlier.has(near) }
    } by {
      feeds_downward(self, input, output, links, near)
    }

    prove every far in ends {
      if level > 0 {
        any near: Int { earlier.has(near) }
      }
    } by {
      parent_is_linked(self, input, links, far)
    }

    ends = earlier
    spec level -= 1
  }

  prove every link in links {
    routes.is_on_shortest(links, link, input, output) == @is_downhill(input, output, links, link)
  } by {
    downhill_is_shortest(self, input, output, links, link)
  }

  route
}
