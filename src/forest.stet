// Follows the links outward from the input, and then through each group that it doesn't reach.
import ./gearbox { Gearbox }
import ./linkage { Joint, Link, all_allow }
import ./motion { has_ratio }
import ./ratio { Ratio }

// Each group of linked parts, as a tree from one root that's given a speed of 1.
pub type Forest {
  touching: List<List<Size>>,  // The links at each part.
  pub readonly roots: List<Int?>,
  links_up: List<Size?>,
  depths: List<Int>,  // The fewest links between each part and its root.
  pub readonly speeds: List<Ratio>,
}

pub spec fn Forest.is_under(self, root: Int, part: Int) -> Bool {
  0 <= part < @roots.size and @roots[part] is some(own) and own == root
}

// No link leads out of this root's tree.
pub spec fn Forest.is_closed(self, root: Int, links: [Link]) -> Bool {
  every link in links { @is_under(root, link.a) == @is_under(root, link.b) }
}

// The links force each part in this root's tree to have the speed that's recorded.
pub spec fn Forest.has_forced_speeds(self, root: Int, links: [Link]) -> Bool {
  every part in 0..@roots.size {
    if @is_under(root, part) {
      part < @speeds.size and linkage.force(links, root, part, @speeds[part])
    }
  }
}

pub spec fn Forest.has_tree(self, root: Int, links: [Link]) -> Bool {
  @is_under(root, root) and @is_closed(root, links) and @has_forced_speeds(root, links)
}

spec fn is_listed(touching: [List<Size>], part: Int, index: Int) -> Bool {
  0 <= part < touching.size and any each in touching[part] { each == index }
}

spec fn lists_every_link(touching: [List<Size>], links: [Link]) -> Bool {
  every index, link in links {
    is_listed(touching, link.a, index) and is_listed(touching, link.b, index)
  }
}

fn links_at_each_part(count: Int, links: [Link]) -> List<List<Size>> {
  claim result.size == count and lists_every_link(result, links)

  var touching = List.filled(count, List<Size>())
  for index, link in links {
    invariant touching.size == count and lists_every_link(touching, links[..index])

    touching[link.a].push(index)
    touching[link.b].push(index)
  }

  touching
}

pub fn Forest.of(box: Gearbox, links: [Link]) -> Forest {
  claim result.roots.size == result.speeds.size == box.shafts.size + box.gears.size
  claim every link in links {
    0 <= link.a < result.roots.size and 0 <= link.b < result.roots.size
  }

  claim result.has_tree(box.input, links)

  count = linkage.part_count(box)
  var forest = Forest {
    touching: links_at_each_part(count, links),
    roots: List.filled_by(count, _ => none),
    links_up: List.filled_by(count, _ => none),
    depths: List.filled(count, 0),
    speeds: List.filled(count, Ratio.one()),
  }

  forest.grow(box.input, links)
  forest.grow(box.output, links)
  for part in 0..count {
    invariant forest.roots.size == forest.speeds.size == count
    invariant lists_every_link(forest.touching, links) and forest.has_tree(box.input, links)

    forest.grow(part, links)
  }

  forest
}

spec fn Forest.is_bare(self) -> Bool {
  (every root in @roots { root is none })
    and every speed in @speeds { speed.top.value() == speed.bottom.value() }
}

// It differs from `before` only in parts that had no root, and now have this one.
spec fn Forest.grew_from(self, before: Forest, root: Int) -> Bool {
  @touching == before.touching
    and @roots.size == before.roots.size
    and @speeds.size == before.speeds.size
    and every part in 0..@roots.size {
      if before.roots[part] is none {
        @roots[part] is none or @is_under(root, part)
      } else {
        @roots[part] == before.roots[part] and identical(@speeds.get(part), before.speeds.get(part))
      }
    }
}

fn Forest.grow(edit self, root: Int, links: [Link]) {
  proved require lists_every_link(@touching, links) and @roots.size == @speeds.size
  claim @touching == old @touching and @roots.size == @speeds.size == old @roots.size
  claim if (old self).is_bare() { @has_tree(root, links) }
  claim every other: Int {
    if (old self).has_tree(other, links) { @has_tree(other, links) }
  }

  if @roots[root] is not none { return }
  spec is_first = @is_bare()
  @roots[root] = root
  var waiting = Deque<Int>()
  waiting.push_back(root)
  while waiting.pop_front() is some(part) {
    invariant @grew_from(old self, root) and @is_under(root, root)
    invariant every each in waiting { @is_under(root, each) }
    invariant if is_first { @has_forced_speeds(root, links) }
    invariant if is_first {
      every link in links {
        (if @is_under(root, link.a) { @is_under(root, link.b) or waiting.items().has(link.a) })
          and (if @is_under(root, link.b) {
            @is_under(root, link.a) or waiting.items().has(link.b)
          })
      }
    }

    for at, index in copy @touching[part] {
      invariant @grew_from(old self, root) and @is_under(root, root) and @is_under(root, part)
      invariant every each in waiting { @is_under(root, each) }
      invariant if is_first { @has_forced_speeds(root, links) }
      invariant if is_first {
        every link in links {
          (if @is_under(root, link.a) {
            link.a == part or @is_under(root, link.b) or waiting.items().has(link.a)
          })
            and (if @is_under(root, link.b) {
              link.b == part or @is_under(root, link.a) or waiting.items().has(link.b)
            })
        }
      }

      invariant if is_first {
        every done in @touching[part][..at] {
          done < links.size and @is_under(root, links[done].other_end(part))
        }
      }

      next = links[index].other_end(part)
      if @roots[next] is not none { continue }
      @roots[next] = root
      @links_up[next] = index
      @depths[next] = @depths[part] + 1
      @speeds[next] = links[index].pass_on(part, @speeds[part])
      waiting.push_back(next)
    }
  }
}

// Returns the links that lead from a part's root to the part.
pub fn Forest.walk_to(self, end: Int, links: [Link]) -> List<Size> {
  var walk = List<Size>(), part = end
  while @links_up[part] is some(index) {
    walk.push(index)
    part = links[index].other_end(part)
  }

  walk.reversed()
}

// A walk from a root, across a link that isn't in the tree, and back. Its first `stem` links are
// also its last, and the rest make a loop.
pub data Circuit { walk: List<Size>, stem: Int }

pub fn Forest.circuit(self, closing: Size, links: [Link]) -> Circuit {
  claim 0 <= result.stem <= result.walk.size
  claim every step in result.walk { result.walk[result.stem..].has(step) }

  out = @walk_to(links[closing].a, links)
  back = @walk_to(links[closing].b, links)
  var stem = 0
  while stem < min(out.size, back.size) and out[stem] == back[stem] {
    invariant 0 <= stem <= min(out.size, back.size) and every at in 0..stem { out[at] == back[at] }

    stem += 1
  }

  Circuit { walk: out + [closing] + back.reversed(), stem }
}

// Power divides among routes that are equally short, as with twin countershafts. Longer ones are
// left out, since those would include each loose gear that only idles between the two.
pub fn Forest.shortest_routes(self, output: Int, links: [Link]) -> List<Joint> {
  var route = List<Joint>(), ends = Set.of([output])
  while not ends.is_empty() {
    var earlier = Set<Int>()
    for part in ends {
      for index in @touching[part] {
        other = links[index].other_end(part)
        if @depths[other] < @depths[part] {
          route.push(links[index].joint)
          _ = earlier.add(other)
        }
      }
    }

    ends = earlier
  }

  route
}
