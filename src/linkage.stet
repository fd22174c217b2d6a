// The ties between a gearbox's turning parts. Parts are numbered with the shafts first, and then
// the gears.
import ./gearbox { Gearbox, Grip }
import ./ratio { Ratio }

// A key holds a gear that isn't loose to its shaft, and has that gear's number.
pub type Joint = mesh(Size) | key(Size) | clutch(Size)

// It demands that a's speed times a_factor equals b's speed times b_factor.
pub data Link { joint: Joint, a: Int, b: Int, a_factor: Int = 1, b_factor: Int = 1 }
  where a_factor != 0 and b_factor != 0

pub fn part_count(box: Gearbox) -> Int { box.shafts.size + box.gears.size }

pub fn gear_part(box: Gearbox, gear: Size) -> Int { box.shafts.size + gear }

pub fn part_name(box: Gearbox, part: Int) -> Str {
  if part < box.shafts.size {
    box.shafts[part].name
  } else {
    box.gears[part - box.shafts.size].name
  }
}

pub fn links_of(box: Gearbox, engaged: [Size]) -> List<Link> {
  var links = List<Link>()
  for index, mesh in box.meshes {
    links.push(Link {
      joint: :mesh(index),
      a: gear_part(box, mesh.a),
      b: gear_part(box, mesh.b),
      a_factor: box.gears[mesh.a].teeth,
      b_factor: -box.gears[mesh.b].teeth,
    })
  }

  for index, gear in box.gears {
    if not gear.is_loose {
      links.push(Link { joint: :key(index), a: gear.shaft, b: gear_part(box, index) })
    }
  }

  for clutch in engaged { links.push(clutch_link(box, clutch)) }
  links
}

pub fn clutch_link(box: Gearbox, clutch: Size) -> Link {
  match box.clutches[clutch].grip {
    :gear(gear) => Link {
      joint: :clutch(clutch),
      a: box.gears[gear].shaft,
      b: gear_part(box, gear),
    }
    :shafts(a, b) => Link { joint: :clutch(clutch), a, b }
  }
}

pub fn Link.other_end(self, part: Int) -> Int {
  if part == @a { @b } else { @a }
}

// Returns the speed of the other end, when `part` has this speed.
pub fn Link.pass_on(self, part: Int, speed: Ratio) -> Ratio {
  require part == @a or part == @b

  if part == @a { speed.times(@a_factor, @b_factor) } else { speed.times(@b_factor, @a_factor) }
}

pub fn Link.is_met_by(self, speeds: [Ratio]) -> Bool { @pass_on(@a, speeds[@a]).equals(speeds[@b]) }

// Returns the turns that `end` makes for each turn of `start`, by a walk along these links.
pub fn ratio_along(links: [Link], start: Int, walk: [Size], end: Int) -> Ratio {
  var part = start, speed = Ratio.one()
  for step in walk {
    speed = links[step].pass_on(part, speed)
    part = links[step].other_end(part)
  }

  if part != end { panic("the walk leads to its end") }
  speed
}
