// Decides how each part looks in the copy of the diagram for one speed.
import ./flow { Flow }
import ./gearbox { Gearbox }
import ./layout { Layout }
import ./linkage { Joint }
import ./ratio { Ratio }
import ./stretches { Stretch }

pub table Tone | color: Literal | line_width: F64 {
  plain        | "#1f2933"      | 2.0
  power        | "#e8590c"      | 3.5
  idle         | "#52606d"      | 1.6
  still        | "#aab4be"      | 1.6
  held         | "#1971c2"      | 2.5
  locked       | "#c2185b"      | 3.5
}

// `direction` is 1 for a part that turns with the input, -1 against it, and 0 if it isn't driven.
pub data Look { tone: Tone, direction: Int = 0, is_held: Bool = false }

pub data Highlight {
  shafts: List<Look>,
  gears: List<Look>,
  stretches: List<List<Stretch>>,  // The parts of each shaft that are on the route.
  route_tone: Tone = :plain,
  route: Set<Joint> = Set(),
  engaged: Set<Size> = Set(),
  terminals: (Look, Look),  // The input and the output.
}

pub fn plain(box: Gearbox) -> Highlight {
  look = Look { tone: :plain }
  Highlight {
    shafts: box.shafts.map(_ => look),
    gears: box.gears.map(_ => look),
    stretches: box.shafts.map(_ => []),
    terminals: (look, look),
  }
}

// Whether a look gives the way that this part turns, or gives none if it isn't driven.
pub spec fn Look.shows(self, turns: [Ratio?], part: Int) -> Bool {
  0 <= part < turns.size
    and @direction == if turns[part] is some(speed) { speed.top.value().sign() } else { 0 }
}

pub spec fn Highlight.shows_directions(self, box: Gearbox, turns: [Ratio?]) -> Bool {
  (every gear, look in @gears { look.shows(turns, box.shafts.size + gear) })
    and (every shaft, look in @shafts { look.shows(turns, shaft) })
    and @terminals.0.shows(turns, box.input)
    and @terminals.1.shows(turns, box.output)
}

pub fn of_speed(box: Gearbox, layout: Layout, engaged: [Size], flow: Flow) -> Highlight {
  claim result.gears.size == flow.turns.size - box.shafts.size
  claim result.shows_directions(box, flow.turns)

  looks = List.filled_by(flow.turns.size, part => match flow.turns[part] {
    some(speed) => Look { tone: :idle, direction: if speed.is_negative() { -1 } else { 1 } }
    none if flow.held[part] => Look { tone: :held, is_held: true }
    none => Look { tone: :still }
  })

  var lit = Highlight {
    shafts: looks[..box.shafts.size],
    gears: looks[box.shafts.size..],
    stretches: stretches.find(box, layout, engaged, flow),
    route_tone: if flow.verdict is :locked(_) | :stalled { :locked } else { :power },
    route: Set.of(flow.route),
    engaged: Set.of(engaged),
    terminals: (looks[box.input], looks[box.output]),
  }

  for joint in flow.route {
    invariant lit.shows_directions(box, flow.turns)

    :mesh(mesh) = joint else continue
    for gear in [box.meshes[mesh].a, box.meshes[mesh].b] { lit.gears[gear].tone = lit.route_tone }
  }

  if flow.loads_input(box) { lit.terminals.0.tone = lit.route_tone }
  if flow.verdict is :drives(_) { lit.terminals.1.tone = :power }
  if flow.verdict is :locked(conflict) and conflict.part < box.shafts.size {
    lit.shafts[conflict.part].tone = :locked
  }

  lit
}

// A joint that's off the route looks like `part`, which it belongs to. So does a member of a set
// that's held, since it carries no power even if it takes the reaction.
pub fn Highlight.tone_of(self, joint: Joint, part: Look) -> Tone {
  if @route.has(joint) and not (part.is_held and @route_tone is :power) {
    @route_tone
  } else if part.is_held {
    :held
  } else if part.tone is :power | :locked {
    @off_route()
  } else {
    part.tone
  }
}

fn Highlight.off_route(self) -> Tone {
  if @route_tone is :locked { :still } else { :idle }
}

// The planets are only held if the whole set is, and otherwise look like its busiest member.
pub fn Highlight.planet_tone(self, box: Gearbox, index: Size) -> Tone {
  set = box.sets[index]
  tones = [set.sun, set.ring, set.carrier].map(shaft => @tone_of(:set(index), @shafts[shaft]))
  [@route_tone, :idle, :still].first_where(tone => tones.has(tone)) else :held
}
