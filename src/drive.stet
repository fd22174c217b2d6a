// Works out what any gearbox does with some of its clutches and brakes engaged.
import ./equations { Fate, System }
import ./gearbox { Gearbox }
import ./joints
import ./linkage { Joint }
import ./power { Flow, Verdict }
import ./ratio { Ratio }
import ./torque

pub fn trace(box: Gearbox, engaged: [Size]) -> Flow {
  if box.is_ordinary() { power.trace(box, engaged) } else { solve(box, engaged) }
}

fn solve(box: Gearbox, engaged: [Size]) -> Flow {
  in_force = joints.in_force(box, engaged)
  system = joints.system_of(box, in_force)
  fates = List.filled_by(linkage.part_count(box), part => system.fate_of(part))
  held = fates.map(fate => fate is :held)
  ordinary = power.trace(box, box.without_brakes(engaged))
  if ordinary.verdict is :locked(_) { return Flow { ..ordinary, held } }
  if held[box.input] {
    return Flow {
      verdict: :stalled,
      route: torque.stoppers(box, engaged),
      turns: fates.map(_ => none),
      held,
    }
  }

  check_example(box, in_force, system)
  Flow {
    verdict: match fates[box.output] {
      :held => :held
      :free => :neutral
      :turns(turns) => :drives(Ratio.of(turns.bottom, turns.top))
    },
    route: if fates[box.output] is :turns(_) { torque.route(box, engaged, held) } else { [] },
    turns: fates.map(fate => if fate is :turns(turns) { some(turns) } else { none }),
    held,
  }
}

// Makes sure that there really is a way for the input to turn, in which every joint is obeyed.
fn check_example(box: Gearbox, in_force: [Joint], system: System) {
  speeds = system.example(linkage.part_count(box))
  if speeds[box.input].is_zero()
      or not in_force.all(joint => joints.equation_of(box, joint).is_met_by(speeds)) {
    panic("the solution obeys every joint")
  }
}
