// Works out what any gearbox does with some of its clutches and brakes engaged.
import big { Integer }
import ./equations { System }
import ./flow { Flow }
import ./gearbox { Gearbox }
import ./joints
import ./laws
import ./linkage { Joint }
import ./ordinary
import ./power_route
import ./ratio { Ratio }
import ./stall

// However the gearbox turns, it has the ratio and the speeds that are reported, and what's said to
// be held stands still. Unless it's said to be locked, there's a way for its input to turn.
pub spec fn obeys_the_laws(box: Gearbox, engaged: [Size], flow: Flow) -> Bool {
  (every part, is_held in flow.held {
    if is_held { laws.is_held(box, engaged, part) }
  })
    and (every part, turns in flow.turns {
      if turns is some(speed) {
        not laws.is_held(box, engaged, box.input)
          and laws.is_forced(box, engaged, box.input, part, speed)
      }
    })
    and match flow.verdict {
      :locked(_) => true
      :stalled => laws.is_held(box, engaged, box.input)
      :held => not laws.is_held(box, engaged, box.input) and laws.is_held(box, engaged, box.output)
      :neutral => not laws.is_held(box, engaged, box.input)
      :drives(ratio) => not laws.is_held(box, engaged, box.input)
        and laws.is_forced(box, engaged, box.output, box.input, ratio)
    }
}

// What those laws are for: no designer is told that a shaft turns while its brake is on.
pub proof fn no_braked_shaft_turns(
  box: Gearbox,
  engaged: [Size],
  flow: Flow,
  brake: Size,
  shaft: Size,
) {
  require obeys_the_laws(box, engaged, flow) and engaged.has(brake)
  require box.clutches.get(brake)?.grip == :brake(shaft) and shaft < flow.turns.size
  claim flow.turns[shaft] is none
  claim if shaft == box.input or shaft == box.output { flow.verdict is not :drives(_) }

  prove every motion: List<Integer> {
    if laws.is_possible(box, engaged, motion) { laws.obeys(box, :clutch(brake), motion) }
  }
}

pub fn trace(box: Gearbox, engaged: [Size]) -> Flow {
  // All that's claimed of ordinary meshes and clutches holds for a gearbox that has nothing else.
  claim if box.is_ordinary() { identical(result, ordinary.follow_links(box, engaged)) }
  claim if not box.is_ordinary() { obeys_the_laws(box, engaged, result) }

  if box.is_ordinary() { ordinary.follow_links(box, engaged) } else { solve(box, engaged) }
}

fn solve(box: Gearbox, engaged: [Size]) -> Flow {
  claim obeys_the_laws(box, engaged, result)
  claim result.turns.size == result.held.size == box.shafts.size + box.gears.size
  claim (result.verdict is :locked(_))
    == (ordinary.follow_links(box, box.without_brakes(engaged)).verdict is :locked(_))

  in_force = joints.in_force(box, engaged)
  system = joints.system_of(box, in_force)
  fates = List.filled_by(linkage.part_count(box), part => system.fate_of(part))
  held = fates.map(fate => fate is :held)
  by_links = ordinary.follow_links(box, box.without_brakes(engaged))
  if by_links.verdict is :locked(_) { return Flow { ..by_links, held } }
  if held[box.input] {
    return Flow {
      verdict: :stalled,
      route: stall.stoppers(box, engaged),
      turns: fates.map(_ => none),
      held,
    }
  }

  check_example(box, in_force, system)
  Flow {
    verdict: match fates[box.output] {
      :held => :held
      :free => :neutral
      :turns(turns) => :drives(inverse(turns))
    },
    route: if fates[box.output] is :turns(_) { power_route.find(box, engaged, held) } else { [] },
    turns: fates.map(fate => if fate is :turns(turns) { some(turns) } else { none }),
    held,
  }
}

fn inverse(turns: Ratio) -> Ratio {
  claim every motion: List<Integer>, a: Int, b: Int {
    if laws.has_ratio(motion, a, b, turns) { laws.has_ratio(motion, b, a, result) }
  }

  Ratio.of(turns.bottom, turns.top)
}

// Makes sure that there really is a way for the input to turn, in which every joint is obeyed.
fn check_example(box: Gearbox, in_force: [Joint], system: System) {
  claim any motion: List<Integer> {
    laws.speed(motion, box.input) != 0
      and every joint in in_force { laws.obeys(box, joint, motion) }
  }

  speeds = system.example(linkage.part_count(box))
  if speeds[box.input].is_zero()
      or not in_force.all(joint => joints.equation_of(box, joint).is_met_by(speeds)) {
    panic("the solution obeys every joint")
  }
}
