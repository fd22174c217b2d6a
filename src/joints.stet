// The equation that each joint of a gearbox holds its parts to.
import big { Integer }
import ./equations { Equation, System, term }
import ./gearbox { Gearbox }
import ./laws
import ./linkage { Joint, gear_part }

pub fn equation_of(box: Gearbox, joint: Joint) -> Equation {
  claim every motion: List<Integer> { result.holds(motion) == laws.obeys(box, joint, motion) }

  match joint {
    :mesh(index) => {
      (a, b) = (box.meshes[index].a, box.meshes[index].b)
      Equation.of([
        term(gear_part(box, a), box.gears[a].teeth),
        term(gear_part(box, b), box.gears[b].teeth),
      ])
    }
    :key(gear) => as_one(box.gears[gear].shaft, gear_part(box, gear))
    :clutch(index) => match box.clutches[index].grip {
      :gear(gear) => as_one(box.gears[gear].shaft, gear_part(box, gear))
      :shafts(a, b) => as_one(a, b)
      :brake(shaft) => Equation.of([term(shaft, 1)])
    }
    :set(index) => {
      set = box.sets[index]
      Equation.of([
        term(set.sun, set.sun_teeth),
        term(set.ring, set.ring_teeth),
        term(set.carrier, -set.sun_teeth),
        term(set.carrier, -set.ring_teeth),
      ])
    }
  }
}

pub fn as_one(a: Int, b: Int) -> Equation { Equation.of([term(a, 1), term(b, -1)]) }

// In a balance of torques, an equation's factors are the torques that its joint puts on each part.
// This stands for a torque on one part from outside, as from the engine or the wheels.
pub fn load_on(part: Int) -> Equation { Equation.of([term(part, 1)]) }

pub fn sets_of(box: Gearbox) -> List<Joint> { List.filled_by(box.sets.size, set => :set(set)) }

pub fn in_force(box: Gearbox, engaged: [Size]) -> List<Joint> {
  claim every joint: Joint { result.has(joint) == laws.is_in_force(box, engaged, joint) }

  var found = List<Joint>()
  for index, gear in box.gears {
    if not gear.is_loose { found.push(:key(index)) }
  }

  meshes = List.filled_by(box.meshes.size, mesh => Joint.mesh(mesh))
  found + meshes + engaged.map(clutch => Joint.clutch(clutch)) + sets_of(box)
}

pub fn system_of(box: Gearbox, joints: [Joint]) -> System {
  claim result.input == box.input
  claim every motion: List<Integer> {
    if every joint in joints { laws.obeys(box, joint, motion) } { result.holds(motion) }
  }

  System.of(box.input, joints.map(joint => equation_of(box, joint)))
}
