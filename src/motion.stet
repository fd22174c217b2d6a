// The laws of a gearbox's motion, in the spec's words, for claims to refer to. Nothing here runs.
//
// A motion gives every part a speed other than zero: the shafts first, and then the gears.
import ./gearbox { Gearbox }
import ./ratio { Ratio }

pub spec fn top(motion: [Ratio], part: Int) -> Int {
  claim result != 0

  if 0 <= part < motion.size { motion[part].top.value() } else { 1 }
}

pub spec fn bottom(motion: [Ratio], part: Int) -> Int {
  claim result > 0

  if 0 <= part < motion.size { motion[part].bottom.value() } else { 1 }
}

// Whether a's speed times a_factor equals b's speed times b_factor.
pub spec fn balances(motion: [Ratio], a: Int, a_factor: Int, b: Int, b_factor: Int) -> Bool {
  top(motion, a) * a_factor * bottom(motion, b) == top(motion, b) * b_factor * bottom(motion, a)
}

// Two gears that mesh pass the same number of teeth, in opposite directions.
pub spec fn obeys_mesh(box: Gearbox, mesh: Int, motion: [Ratio]) -> Bool {
  if not 0 <= mesh < box.meshes.size { return false }
  (a, b) = (box.meshes[mesh].a, box.meshes[mesh].b)
  a < box.gears.size
    and b < box.gears.size
    and balances(
      motion,
      box.shafts.size + a,
      box.gears[a].teeth,
      box.shafts.size + b,
      -box.gears[b].teeth,
    )
}

pub spec fn turns_with_shaft(box: Gearbox, gear: Int, motion: [Ratio]) -> Bool {
  0 <= gear < box.gears.size
    and balances(motion, box.gears[gear].shaft, 1, box.shafts.size + gear, 1)
}

pub spec fn obeys_clutch(box: Gearbox, clutch: Int, motion: [Ratio]) -> Bool {
  if not 0 <= clutch < box.clutches.size { return false }
  match box.clutches[clutch].grip {
    :gear(gear) => turns_with_shaft(box, gear, motion)
    :shafts(a, b) => balances(motion, a, 1, b, 1)
    :brake(_) => false  // Its shaft would have to stand still.
  }
}

pub spec fn is_possible(box: Gearbox, engaged: [Size], motion: [Ratio]) -> Bool {
  (every mesh in 0..box.meshes.size { obeys_mesh(box, mesh, motion) })
    and (every gear in 0..box.gears.size {
      box.gears[gear].is_loose or turns_with_shaft(box, gear, motion)
    })
    and (every at in 0..engaged.size { obeys_clutch(box, engaged[at], motion) })
}

// If w/x = m/n, then y/z = m/n just when w/x = y/z.
proof fn equal_fractions(m: Int, n: Int, w: Int, x: Int, y: Int, z: Int) {
  claim if n != 0 and x != 0 and w * n == m * x { (y * n == m * z) == (w * z == y * x) }
}

// Two pairs of factors balance the same parts just when they're the same fraction.
pub proof fn same_fraction(motion: [Ratio], a: Int, b: Int, p: Int, q: Int, r: Int, s: Int) {
  claim if q != 0 and balances(motion, a, p, b, q) {
    balances(motion, a, r, b, s) == (p * s == r * q)
  }

  equal_fractions(
    top(motion, b) * bottom(motion, a),
    top(motion, a) * bottom(motion, b),
    p,
    q,
    r,
    s,
  )
}

proof fn multiply_sides(a: Int, b: Int, c: Int, d: Int) {
  claim if a == b and c == d { a * c == b * d }
}

pub proof fn chain(motion: [Ratio], a: Int, b: Int, c: Int, p: Int, q: Int, r: Int, s: Int) {
  claim if balances(motion, a, p, b, q) and balances(motion, b, r, c, s) {
    balances(motion, a, p * r, c, q * s)
  }

  (ta, tb, tc) = (top(motion, a), top(motion, b), top(motion, c))
  (ba, bb, bc) = (bottom(motion, a), bottom(motion, b), bottom(motion, c))
  multiply_sides(ta * p * bb, tb * q * ba, tb * r * bc, tc * s * bb)
}

// In this motion, `end` makes `ratio` turns for each turn of `start`.
pub spec fn has_ratio(motion: [Ratio], start: Int, end: Int, ratio: Ratio) -> Bool {
  balances(motion, start, ratio.top.value(), end, ratio.bottom.value())
}

// However the gearbox turns, `part` makes `turns` turns for each turn of the input.
pub spec fn is_forced(box: Gearbox, engaged: [Size], part: Int, turns: Ratio) -> Bool {
  every motion: List<Ratio> {
    if is_possible(box, engaged, motion) { has_ratio(motion, box.input, part, turns) }
  }
}

// The input's speed doesn't settle this part's.
pub spec fn is_free(box: Gearbox, engaged: [Size], part: Int) -> Bool {
  every turns: Ratio { not is_forced(box, engaged, part, turns) }
}

// Follows one more link, where `after` is `before` times p / q.
pub proof fn step(
  motion: [Ratio],
  start: Int,
  from: Int,
  to: Int,
  before: Ratio,
  p: Int,
  q: Int,
  after: Ratio,
) {
  require q != 0
  require after.top.value() * (before.bottom.value() * q)
    == before.top.value() * p * after.bottom.value()
  claim if has_ratio(motion, start, from, before) and balances(motion, from, p, to, q) {
    has_ratio(motion, start, to, after)
  }

  (t, b) = (before.top.value(), before.bottom.value())
  chain(motion, start, from, to, t, b, p, q)
  same_fraction(motion, start, to, t * p, b * q, after.top.value(), after.bottom.value())
}
