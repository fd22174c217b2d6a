// The terms and lemmas that the forest's proofs use. Nothing here runs.
part of forest

spec fn Forest.depth(self, part: Int) -> Int { @depths.get(part) else 0 }

// Each part in this root's tree hangs from one that's a link nearer, but for the root itself.
spec fn Forest.hangs_from(self, root: Int, links: [Link]) -> Bool {
  every part in 0..@roots.size {
    if @is_under(root, part) {
      part < @links_up.size and match @links_up[part] {
        some(index) => index < links.size
          and (@descends(root, links[index], links[index].a, part)
            or @descends(root, links[index], links[index].b, part))
        none => part == root and @depth(part) == 0
      }
    }
  }
}

// The link joins these two parts of the root's tree, and `lower` is one step further out.
spec fn Forest.descends(self, root: Int, link: Link, upper: Int, lower: Int) -> Bool {
  joins(link, upper, lower)
    and @is_under(root, upper)
    and @is_under(root, lower)
    and 0 <= @depth(upper) == @depth(lower) - 1
}

// If `part` is in this root's tree, so is `next`, and it's at most one step further out.
spec fn Forest.extends(self, root: Int, part: Int, next: Int) -> Bool {
  if @is_under(root, part) { @is_under(root, next) and @depth(next) <= @depth(part) + 1 }
}

spec fn is_listed(touching: [List<Size>], part: Int, index: Int) -> Bool {
  0 <= part < touching.size and any each in touching[part] { each == index }
}

spec fn lists_every_link(touching: [List<Size>], links: [Link]) -> Bool {
  (every index, link in links {
    is_listed(touching, link.a, index) and is_listed(touching, link.b, index)
  })
    and every part, listed in touching {
      every index in listed {
        index < links.size and (links[index].a == part or links[index].b == part)
      }
    }
}

spec fn Forest.has_room_for(self, count: Int) -> Bool {
  @roots.size == @links_up.size == @depths.size == @speeds.size == count
}

spec fn Forest.is_bare(self) -> Bool {
  (every root in @roots { root is none })
    and (every index in @links_up { index is none })
    and (every depth in @depths { depth == 0 })
    and every speed in @speeds { speed.top.value() == speed.bottom.value() }
}

// It differs from `before` only in parts that had no root, and now have this one.
spec fn Forest.grew_from(self, before: Forest, root: Int) -> Bool {
  @touching == before.touching
    and @has_room_for(@roots.size)
    and before.has_room_for(@roots.size)
    and every part in 0..@roots.size {
      if before.roots[part] is none {
        @roots[part] is none or @is_under(root, part)
      } else {
        @roots[part] == before.roots[part]
          and @links_up[part] == before.links_up[part]
          and @depths[part] == before.depths[part]
          and identical(@speeds[part], before.speeds[part])
      }
    }
}

// The first tree is right so far, and only the `open` parts have links that are still to follow.
// They're in order of depth, and nothing is more than one step beyond the first.
spec fn Forest.is_growing(self, root: Int, links: [Link], open: [Int]) -> Bool {
  @depth(root) == 0
    and @hangs_from(root, links)
    and @has_forced_speeds(root, links)
    and (every link in links {
      (open.has(link.a) or @extends(root, link.a, link.b))
        and (open.has(link.b) or @extends(root, link.b, link.a))
    })
    and (every later in 0..open.size {
      every earlier in 0..later { @depth(open[earlier]) <= @depth(open[later]) }
    })
    and every part in 0..@roots.size {
      if open.size > 0 and @is_under(root, part) { @depth(part) <= @depth(open[0]) + 1 }
    }
}

// Whether a walk from this part to the output can go one step further from the input each time.
spec fn Forest.feeds(self, input: Int, output: Int, links: [Link], part: Int) -> Bool {
  @is_under(input, part) and leads(links, part, output, @depth(output) - @depth(part))
}

spec fn Forest.is_downhill(self, input: Int, output: Int, links: [Link], link: Link) -> Bool {
  (@descends(input, link, link.a, link.b) and @feeds(input, output, links, link.b))
    or (@descends(input, link, link.b, link.a) and @feeds(input, output, links, link.a))
}

spec fn Forest.carries(self, input: Int, output: Int, links: [Link], joint: Joint) -> Bool {
  any link in links {
    link.joint == joint and @is_downhill(input, output, links, link)
  }
}

proof fn feeds_upward(
  forest: Forest,
  input: Int,
  output: Int,
  links: [Link],
  link: Link,
  near: Int,
  far: Int,
) {
  require any each in links { each == link }
  require forest.descends(input, link, near, far) and forest.feeds(input, output, links, far)
  claim forest.feeds(input, output, links, near)
}

proof fn feeds_downward(forest: Forest, input: Int, output: Int, links: [Link], near: Int) {
  require forest.has_tree(input, links) and forest.is_under(input, output)
  claim if forest.feeds(input, output, links, near) and forest.depth(near) < forest.depth(output) {
    any link in links, far: Int {
      forest.descends(input, link, near, far) and forest.feeds(input, output, links, far)
    }
  }

  steps = forest.depth(output) - forest.depth(near) - 1
  prove every far: Int {
    if leads(links, far, output, steps) { forest.depth(far) > forest.depth(near) }
  } by {
    no_shortcut(forest, input, links, far, output, steps)
  }
}

proof fn downhill_is_shortest(forest: Forest, input: Int, output: Int, links: [Link], link: Link) {
  require forest.has_tree(input, links) and forest.is_under(input, output)
  require any each in links { each == link }
  claim routes.is_on_shortest(links, link, input, output)
    == forest.is_downhill(input, output, links, link)

  depth_is_reached(forest, input, links, output)
  prove every start: Int, end: Int, steps: Int {
    if leads(links, start, end, steps) and forest.is_under(input, end) {
      forest.is_under(input, start) and (forest.depth(start) - forest.depth(end)).abs() <= steps
    }
  } by {
    no_shortcut(forest, input, links, start, end, steps)
  }

  if forest.is_under(input, link.a) {
    depth_is_reached(forest, input, links, link.a)
    depth_is_reached(forest, input, links, link.b)
  }
}

// A part's depth is the fewest links between it and the root: there's a walk that short,
proof fn depth_is_reached(forest: Forest, root: Int, links: [Link], part: Int) {
  require forest.has_tree(root, links) and forest.is_under(root, part)
  decreases forest.depth(part)
  claim forest.depth(part) >= 0 and leads(links, part, root, forest.depth(part))

  if forest.links_up[part] is some(index) {
    depth_is_reached(forest, root, links, links[index].other_end(part))
  }
}

// and no walk changes the depth by more than its length.
proof fn no_shortcut(forest: Forest, root: Int, links: [Link], start: Int, end: Int, steps: Int) {
  require forest.has_tree(root, links)
  decreases steps
  claim if leads(links, start, end, steps) and forest.is_under(root, end) {
    forest.is_under(root, start) and (forest.depth(start) - forest.depth(end)).abs() <= steps
  }

  if steps > 0 {
    prove every next: Int {
      if leads(links, next, end, steps - 1) and forest.is_under(root, end) {
        forest.is_under(root, next) and (forest.depth(next) - forest.depth(end)).abs() <= steps - 1
      }
    } by {
      no_shortcut(forest, root, links, next, end, steps - 1)
    }
  }
}

proof fn parent_is_linked(forest: Forest, root: Int, links: [Link], part: Int) {
  require forest.has_tree(root, links) and forest.is_under(root, part) and forest.depth(part) > 0
  claim any link in links, near: Int { forest.descends(root, link, near, part) }
}
