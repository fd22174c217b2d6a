// The ties between a gearbox's turning parts. Parts are numbered with the shafts first, and then
// the gears.
import ./gearbox { Gearbox, Grip }
import ./motion { balances, has_ratio }
import ./ratio { Ratio }

// A key holds a gear that isn't loose to its shaft, and has that gear's number. A planetary set
// ties three parts, so it's the one joint that's never a link.
pub type Joint = mesh(Size) | key(Size) | clutch(Size) | set(Size)

// It demands that a's speed times a_factor equals b's speed times b_factor.
pub data Link { joint: Joint, a: Int, b: Int, a_factor: Int = 1, b_factor: Int = 1 }
  where a_factor != 0 and b_factor != 0

pub spec fn Link.allows(self, speeds: [Ratio]) -> Bool {
  balances(speeds, @a, @a_factor, @b, @b_factor)
}

pub spec fn all_allow(links: [Link], speeds: [Ratio]) -> Bool {
  every link in links { link.allows(speeds) }
}

// Whether a joint is in force with these clutches engaged, and ties part a to part b.
pub spec fn Joint.ties(self, box: Gearbox, engaged: [Size], a: Int, b: Int) -> Bool {
  first_gear = box.shafts.size
  match self {
    :mesh(index) =>
      box.meshes.get(index) is some(mesh) and a == first_gear + mesh.a and b == first_gear + mesh.b
    :key(index) => box.gears.get(index) is some(gear)
      and not gear.is_loose
      and a == gear.shaft
      and b == first_gear + index
    :clutch(index) => engaged.has(index)
      and box.clutches.get(index) is some(clutch)
      and match clutch.grip {
        :gear(held) =>
          box.gears.get(held) is some(gear) and a == gear.shaft and b == first_gear + held
        :shafts(first, second) => a == first and b == second
        :brake(shaft) => a == shaft and b == shaft
      }
    :set(_) => false
  }
}

pub spec fn Joint.allows(self, box: Gearbox, speeds: [Ratio]) -> Bool {
  match self {
    :mesh(mesh) => motion.obeys_mesh(box, mesh, speeds)
    :key(gear) => motion.turns_with_shaft(box, gear, speeds)
    :clutch(clutch) => motion.obeys_clutch(box, clutch, speeds)
    :set(_) => true
  }
}

// Whether a link does just what the joint that it names does.
pub spec fn Link.is_true_to(self, box: Gearbox, engaged: [Size]) -> Bool {
  @joint.ties(box, engaged, @a, @b)
    and every speeds: List<Ratio> { @allows(speeds) == @joint.allows(box, speeds) }
}

pub spec fn has_joint(links: [Link], joint: Joint) -> Bool {
  any link in links { link.joint == joint }
}

// However these links let the parts turn, `end` makes `ratio` turns for each turn of `start`.
pub spec fn force(links: [Link], start: Int, end: Int, ratio: Ratio) -> Bool {
  every speeds: List<Ratio> {
    if all_allow(links, speeds) { has_ratio(speeds, start, end, ratio) }
  }
}

pub fn part_count(box: Gearbox) -> Int { box.shafts.size + box.gears.size }

pub fn gear_part(box: Gearbox, gear: Size) -> Int { box.shafts.size + gear }

pub fn part_name(box: Gearbox, part: Int) -> Str {
  if part < box.shafts.size {
    box.shafts[part].name
  } else {
    box.gears[part - box.shafts.size].name
  }
}

pub fn links_of(box: Gearbox, engaged: [Size]) -> List<Link> {
  claim every speeds: List<Ratio> {
    all_allow(result, speeds) == motion.is_possible(box, engaged, speeds)
  }

  claim every link in result { link.is_true_to(box, engaged) }
  claim every joint: Joint, a: Int, b: Int {
    if joint.ties(box, engaged, a, b) { has_joint(result, joint) }
  }

  var links = List<Link>()
  for index, mesh in box.meshes {
    invariant every done: Size {
      if done < index { has_joint(links, :mesh(done)) }
    }

    invariant every link in links { link.is_true_to(box, engaged) }
    invariant every speeds: List<Ratio> {
      all_allow(links, speeds) == every done in 0..index { motion.obeys_mesh(box, done, speeds) }
    }

    links.push(Link {
      joint: :mesh(index),
      a: gear_part(box, mesh.a),
      b: gear_part(box, mesh.b),
      a_factor: box.gears[mesh.a].teeth,
      b_factor: -box.gears[mesh.b].teeth,
    })
  }

  spec meshes = links
  for index, gear in box.gears {
    invariant meshes.is_prefix_of(links)
    invariant every done: Size {
      if done < index and not box.gears[done].is_loose { has_joint(links, :key(done)) }
    }

    invariant every link in links { link.is_true_to(box, engaged) }
    invariant every speeds: List<Ratio> {
      all_allow(links, speeds)
        == (all_allow(meshes, speeds) and every done in 0..index {
          box.gears[done].is_loose or motion.turns_with_shaft(box, done, speeds)
        })
    }

    if not gear.is_loose {
      links.push(Link { joint: :key(index), a: gear.shaft, b: gear_part(box, index) })
    }
  }

  for at, clutch in engaged {
    invariant every done in engaged[..at] { has_joint(links, :clutch(done)) }

    links.push(clutch_link(box, clutch))
  }

  links
}

pub fn clutch_link(box: Gearbox, clutch: Size) -> Link {
  claim every speeds: List<Ratio> {
    result.allows(speeds) == motion.obeys_clutch(box, clutch, speeds)
  }

  match box.clutches[clutch].grip {
    :gear(gear) => Link {
      joint: :clutch(clutch),
      a: box.gears[gear].shaft,
      b: gear_part(box, gear),
    }
    :shafts(a, b) => Link { joint: :clutch(clutch), a, b }
    // Only a shaft that stands still turns as fast one way as the other.
    :brake(shaft) => Link { joint: :clutch(clutch), a: shaft, b: shaft, b_factor: -1 }
  }
}

pub fn Link.other_end(self, part: Int) -> Int {
  if part == @a { @b } else { @a }
}

// Returns the speed of the other end, when `part` has this speed.
pub fn Link.pass_on(self, part: Int, speed: Ratio) -> Ratio {
  require part == @a or part == @b
  claim every speeds: List<Ratio>, start: Int {
    if @allows(speeds) and has_ratio(speeds, start, part, speed) {
      has_ratio(speeds, start, @other_end(part), result)
    }
  }

  (top, bottom) = if part == @a { (@a_factor, @b_factor) } else { (@b_factor, @a_factor) }
  passed = speed.times(top, bottom)
  prove every speeds: List<Ratio>, start: Int {
    if @allows(speeds) and has_ratio(speeds, start, part, speed) {
      has_ratio(speeds, start, @other_end(part), passed)
    }
  } by {
    motion.step(speeds, start, part, @other_end(part), speed, top, bottom, passed)
  }

  passed
}

pub fn Link.is_met_by(self, speeds: [Ratio]) -> Bool {
  claim result == @allows(speeds)

  (a, b) = (speeds[@a], speeds[@b])
  a.top.mul_int(@a_factor).mul(b.bottom).compare(b.top.mul_int(@b_factor).mul(a.bottom)) == 0
}

pub spec fn allow_along(links: [Link], walk: [Size], speeds: [Ratio]) -> Bool {
  every step in walk {
    if step < links.size { links[step].allows(speeds) }
  }
}

// Returns the turns that `end` makes for each turn of `start`, by a walk along these links.
pub fn ratio_along(links: [Link], start: Int, walk: [Size], end: Int) -> Ratio {
  claim every speeds: List<Ratio> {
    if allow_along(links, walk, speeds) { has_ratio(speeds, start, end, result) }
  }

  var part = start, speed = Ratio.one()
  for step in walk {
    invariant every speeds: List<Ratio> {
      if allow_along(links, walk, speeds) { has_ratio(speeds, start, part, speed) }
    }

    speed = links[step].pass_on(part, speed)
    part = links[step].other_end(part)
  }

  if part != end { panic("the walk leads to its end") }
  speed
}
