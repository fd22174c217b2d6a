// What a route is, for claims to refer to. Nothing here runs.
import ./linkage { Joint, Link }

pub spec fn joins(link: Link, one: Int, other: Int) -> Bool {
  (link.a == one and link.b == other) or (link.b == one and link.a == other)
}

// Whether some walk of exactly this many links leads from `start` to `end`.
pub spec fn leads(links: [Link], start: Int, end: Int, steps: Int) -> Bool {
  if steps <= 0 { return steps == 0 and start == end }
  any link in links {
    (link.a == start and leads(links, link.b, end, steps - 1))
      or (link.b == start and leads(links, link.a, end, steps - 1))
  }
}

pub spec fn needs_at_least(links: [Link], start: Int, end: Int, steps: Int) -> Bool {
  every fewer in 0..steps { not leads(links, start, end, fewer) }
}

// Whether a link is part of a walk between the input and the output, and no walk is shorter.
pub spec fn is_on_shortest(links: [Link], link: Link, input: Int, output: Int) -> Bool {
  any near: Int, far: Int, before: Int, after: Int {
    joins(link, near, far)
      and leads(links, near, input, before)
      and leads(links, far, output, after)
      and needs_at_least(links, output, input, before + 1 + after)
  }
}

// Whether these joints are just those of all the shortest walks.
pub spec fn are_shortest(links: [Link], route: [Joint], input: Int, output: Int) -> Bool {
  every joint: Joint {
    route.has(joint) == any link in links {
      link.joint == joint and is_on_shortest(links, link, input, output)
    }
  }
}
