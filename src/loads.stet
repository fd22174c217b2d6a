// Works out where a shaft can have torque in it, for the stretches that are drawn bold.
import ./equations { Equation, System, Term }
import ./gearbox { Gearbox }
import ./joints
import ./linkage { Joint }

// Something that can put a torque on a part.
pub type Load = input | output | joint(Joint)

// Every way in which some loads can balance on all the parts, however they're shared. A load's
// torques are in proportion to the factors of its equation, so each has one unknown.
pub type Torques { unknowns: Map<Load, Int>, equations: List<Equation>, system: System }

pub fn Torques.of(box: Gearbox, loads: [Load]) -> Torques {
  var unknowns = Map<Load, Int>(), on_parts = List.filled(linkage.part_count(box), List<Term>())
  each_load = loads.map(load => match load {
    :input => joints.load_on(box.input)
    :output => joints.load_on(box.output)
    :joint(joint) => joints.equation_of(box, joint)
  })

  for unknown, equation in each_load {
    unknowns[loads[unknown]] = unknown
    for each in equation.terms { on_parts[each.unknown].push(Term { ..each, unknown }) }
  }

  system = System.of(unknowns[:input], on_parts.map(terms => Equation.of(terms)))
  Torques { unknowns, equations: each_load, system }
}

// Given all the loads on a shaft in their order, returns whether it can have any torque in it after
// each one.
pub fn Torques.along(self, shaft: Size, loads: [Load]) -> List<Bool> {
  // The tag keeps track of how the sum has been scaled.
  var sum = Equation.of([]).tagged(0), found = List<Bool>()
  for load in loads {
    unknown = @unknowns[load]
    (_, scale) = sum.tags()[0]
    factor = @equations[unknown].factor_of(shaft).mul(scale)
    sum = @system.reduce(Equation.of(sum.terms + [Term { unknown, factor }]))
    found.push(not sum.parts().is_empty())
  }

  found
}
