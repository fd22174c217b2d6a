// The laws of motion with sets and brakes, in the spec's words, for claims to refer to. Nothing
// here runs.
//
// A motion gives every part a whole number of turns, which unlike in motion.stet may be zero.
import big { Integer }
import ./gearbox { Gearbox }
import ./linkage { Joint }
import ./ratio { Ratio }

pub spec fn speed(motion: [Integer], part: Int) -> Int {
  if 0 <= part < motion.size { motion[part].value() } else { 0 }
}

pub spec fn turns_with_shaft(box: Gearbox, gear: Int, motion: [Integer]) -> Bool {
  0 <= gear < box.gears.size
    and speed(motion, box.shafts.size + gear) == speed(motion, box.gears[gear].shaft)
}

pub spec fn obeys(box: Gearbox, joint: Joint, motion: [Integer]) -> Bool {
  match joint {
    :mesh(index) => box.meshes.get(index) is some(mesh)
      and box.gears.get(mesh.a) is some(a)
      and box.gears.get(mesh.b) is some(b)
      and a.teeth * speed(motion, box.shafts.size + mesh.a)
        == -b.teeth * speed(motion, box.shafts.size + mesh.b)
    :key(gear) => turns_with_shaft(box, gear, motion)
    :clutch(index) => box.clutches.get(index) is some(clutch) and match clutch.grip {
      :gear(gear) => turns_with_shaft(box, gear, motion)
      :shafts(a, b) => speed(motion, a) == speed(motion, b)
      :brake(shaft) => speed(motion, shaft) == 0
    }
    :set(index) => box.sets.get(index) is some(set)
      and set.sun_teeth * speed(motion, set.sun) + set.ring_teeth * speed(motion, set.ring)
        == (set.sun_teeth + set.ring_teeth) * speed(motion, set.carrier)
  }
}

pub spec fn is_in_force(box: Gearbox, engaged: [Size], joint: Joint) -> Bool {
  match joint {
    :mesh(index) => index < box.meshes.size
    :key(gear) => gear < box.gears.size and not box.gears[gear].is_loose
    :clutch(index) => engaged.has(index)
    :set(index) => index < box.sets.size
  }
}

pub spec fn is_possible(box: Gearbox, engaged: [Size], motion: [Integer]) -> Bool {
  every joint: Joint {
    if is_in_force(box, engaged, joint) { obeys(box, joint, motion) }
  }
}

// In this motion, `end` makes `ratio` turns for each turn of `start`.
pub spec fn has_ratio(motion: [Integer], start: Int, end: Int, ratio: Ratio) -> Bool {
  speed(motion, end) * ratio.bottom.value() == speed(motion, start) * ratio.top.value()
}

// However the gearbox turns, `end` makes `ratio` turns for each turn of `start`.
pub spec fn is_forced(box: Gearbox, engaged: [Size], start: Int, end: Int, ratio: Ratio) -> Bool {
  every motion: List<Integer> {
    if is_possible(box, engaged, motion) { has_ratio(motion, start, end, ratio) }
  }
}

pub spec fn is_held(box: Gearbox, engaged: [Size], part: Int) -> Bool {
  every motion: List<Integer> {
    if is_possible(box, engaged, motion) { speed(motion, part) == 0 }
  }
}
