// Decides how each part looks in the copy of the diagram for one speed.
import ./columns { gear_half_width }
import ./gearbox { Gearbox }
import ./layout { Layout }
import ./linkage { Joint }
import ./power { Flow }
import ./ratio { Ratio }

pub table Tone | color: Literal | line_width: F64 {
  plain        | "#1f2933"      | 2.0
  power        | "#e8590c"      | 3.5
  idle         | "#52606d"      | 1.6
  still        | "#aab4be"      | 1.6
  held         | "#1971c2"      | 2.5
  locked       | "#c2185b"      | 3.5
}

// `direction` is 1 for a part that turns with the input, -1 against it, and 0 if it isn't driven.
pub data Look { tone: Tone, direction: Int = 0, is_held: Bool = false }

pub data Highlight {
  shafts: List<Look>,
  gears: List<Look>,
  stretches: List<(Int, Int)?>,  // The part of each shaft that's on the route, from left to right.
  route_tone: Tone = :plain,
  route: Set<Joint> = Set(),
  engaged: Set<Size> = Set(),
  terminals: (Look, Look),  // The input and the output.
}

pub fn plain(box: Gearbox) -> Highlight {
  look = Look { tone: :plain }
  Highlight {
    shafts: box.shafts.map(_ => look),
    gears: box.gears.map(_ => look),
    stretches: box.shafts.map(_ => none),
    terminals: (look, look),
  }
}

// Whether a look gives the way that this part turns, or gives none if it isn't driven.
pub spec fn Look.shows(self, turns: [Ratio?], part: Int) -> Bool {
  0 <= part < turns.size
    and @direction == if turns[part] is some(speed) { speed.top.value().sign() } else { 0 }
}

pub spec fn Highlight.shows_directions(self, box: Gearbox, turns: [Ratio?]) -> Bool {
  (every gear, look in @gears { look.shows(turns, box.shafts.size + gear) })
    and (every shaft, look in @shafts { look.shows(turns, shaft) })
    and @terminals.0.shows(turns, box.input)
    and @terminals.1.shows(turns, box.output)
}

pub fn of_speed(box: Gearbox, layout: Layout, engaged: [Size], flow: Flow) -> Highlight {
  claim result.gears.size == flow.turns.size - box.shafts.size
  claim result.shows_directions(box, flow.turns)

  looks = List.filled_by(flow.turns.size, part => match flow.turns[part] {
    some(speed) => Look { tone: :idle, direction: if speed.is_negative() { -1 } else { 1 } }
    none if flow.held.get(part) == true => Look { tone: :held, is_held: true }
    none => Look { tone: :still }
  })

  var lit = Highlight {
    shafts: looks[..box.shafts.size],
    gears: looks[box.shafts.size..],
    stretches: box.shafts.map(_ => none),
    route_tone: if flow.verdict is :locked(_) | :stalled { :locked } else { :power },
    route: Set.of(flow.route),
    engaged: Set.of(engaged),
    terminals: (looks[box.input], looks[box.output]),
  }

  for joint in flow.route {
    invariant lit.shows_directions(box, flow.turns)

    lit.add_joint(box, layout, joint)
  }

  match flow.verdict {
    :drives(_) => {
      lit.add_input(box, layout)
      lit.terminals.1.tone = :power
      lit.reach(box.output, layout.along.output_x)
    }
    :locked(conflict) => {
      if conflict.driver == box.input { lit.add_input(box, layout) }
      if conflict.part < box.shafts.size { lit.shafts[conflict.part].tone = :locked }
    }
    :stalled => lit.add_input(box, layout)
    :neutral | :held => {}
  }

  lit
}

fn Highlight.add_input(edit self, box: Gearbox, layout: Layout) {
  @terminals.0.tone = @route_tone
  @reach(box.input, layout.along.input_x)
}

fn Highlight.add_joint(edit self, box: Gearbox, layout: Layout, joint: Joint) {
  match joint {
    :mesh(mesh) => for gear in [box.meshes[mesh].a, box.meshes[mesh].b] {
      @gears[gear].tone = @route_tone
    }
    :key(gear) => @reach(box.gears[gear].shaft, layout.along.gears[gear].x)
    :clutch(clutch) => if box.clutches[clutch].grip is :gear(gear) {
      place = layout.along.gears[gear]
      @reach(box.gears[gear].shaft, place.x + place.side.sign * gear_half_width)
    } else if layout.along.brakes.first_where(each => each.clutch == clutch) is some(brake) {
      @reach(brake.shaft, brake.x)
    } else {
      drum = layout.along.drums.first_where(each => each.clutch == clutch)
        else panic("a clutch between shafts has a drum")
      @reach(drum.left_shaft, drum.tube.left)
      @reach(drum.right_shaft, drum.tube.right)
    }
    :set(index) => {
      (set, place) = (box.sets[index], layout.along.sets[index])
      for (shaft, x) in [
        (set.sun, place.x),
        (set.ring, place.ring_x),
        (set.carrier, place.carrier_x),
      ] {
        if @tone_of(joint, @shafts[shaft]) == @route_tone { @reach(shaft, x) }
      }
    }
  }
}

// Extends a shaft's stretch to a point where the route enters or leaves it.
fn Highlight.reach(edit self, shaft: Size, x: Int) {
  (left, right) = @stretches[shaft] else (x, x)
  @stretches[shaft] = (min(left, x), max(right, x))
}

// A joint that's off the route looks like `part`, which it belongs to. So does a member of a set
// that's held, since it carries no power even if it takes the reaction.
pub fn Highlight.tone_of(self, joint: Joint, part: Look) -> Tone {
  if @route.has(joint) and not (part.is_held and @route_tone is :power) {
    @route_tone
  } else if part.is_held {
    :held
  } else if part.tone is :power | :locked {
    @off_route()
  } else {
    part.tone
  }
}

fn Highlight.off_route(self) -> Tone {
  if @route_tone is :locked { :still } else { :idle }
}

// The planets are only held if the whole set is, and otherwise look like its busiest member.
pub fn Highlight.planet_tone(self, box: Gearbox, index: Size) -> Tone {
  set = box.sets[index]
  tones = [set.sun, set.ring, set.carrier].map(shaft => @tone_of(:set(index), @shafts[shaft]))
  [@route_tone, :idle, :still].first_where(tone => tones.has(tone)) else :held
}
