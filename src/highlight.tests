import ./columns { gear_half_width }
import ./drive
import ./parse
import ./samples

fn light(clutches: Str, check: fn(Gearbox, Layout, Highlight)) {
  box = parse.read(samples.five_speed)
  laid_out = layout.lay_out(box, 1)
  engaged = samples.engage(box, clutches)
  check(box, laid_out, of_speed(box, laid_out, engaged, drive.trace(box, engaged)))
}

fn gears_where(box: Gearbox, lit: Highlight, wanted: fn(Look) -> Bool) -> Text {
  var names = List<Text>()
  for gear, look in lit.gears {
    if wanted(look) { names.push(box.gears[gear].name) }
  }

  names.join(" ")
}

test "a speed lights its gears, and each shaft only between where the power enters and leaves" {
  light("C5", (box, laid_out, lit) => {
    expect gears_where(box, lit, look => look.tone == :power) == "head drive L5 M5"
    along = laid_out.along
    expect lit.stretches[0] == [(along.input_x, along.gears[0].x)]
    expect lit.stretches[1] == [(along.gears[9].x, along.output_x)]
    expect lit.stretches[2] is [(left, right)]
      and left == along.gears[1].x
      and (right - along.gears[8].x).abs() == gear_half_width
    expect lit.stretches[3].is_empty()
  })
}

test "in reverse, the output turns against the input" {
  light("CR", (box, _, lit) => {
    expect lit.terminals
      == (Look { tone: :power, direction: 1 }, Look { tone: :power, direction: -1 })
    expect gears_where(box, lit, look => look.direction == 1) == "head M1 M2 M3 L5 IR"
  })
}

test "in neutral nothing is lit, and what the output holds stands still" {
  light("", (box, _, lit) => {
    expect gears_where(box, lit, look => look.tone != :idle) == "L5 M5"
    expect lit.stretches.all(row => row.is_empty())
    expect lit.terminals.1 == Look { tone: :still }
  })
}

test "a lock lights both demands, and the shaft that they fight over" {
  light("C1 C2", (box, _, lit) => {
    expect gears_where(box, lit, look => look.tone == :locked) == "head drive L1 M1 L2 M2"
    expect lit.shafts.map(look => look.tone) == [:still, :locked, :still, :still]
    expect lit.gears.all(look => look.direction == 0)
  })
}

test "a set is lit if it carries power, but for a member that's held" {
  set_time_limit(120s)
  box = parse.read(samples.simpson)
  laid_out = layout.lay_out(box, 1)

  // Each set's planets, and then its sun, ring and carrier.
  for (clutches, wanted) in [
    ("forward low", "power: power power power, power: power power held"),
    ("forward band", "power: held power power, idle: held idle idle"),
    ("direct low", "idle: idle idle idle, power: power power held"),
    ("forward", "idle: still idle still, still: still still still"),
    ("band low", "held: held held held, held: held held held"),
    ("forward band low", "locked: locked locked locked, locked: locked locked locked"),
    ("forward direct band", "held: held held held, held: held held held"),
  ] {
    engaged = samples.engage(box, clutches)
    lit = of_speed(box, laid_out, engaged, drive.trace(box, engaged))
    tones = List.filled_by(2, index => {
      set = box.sets[index]
      members = [set.sun, set.ring, set.carrier].map(
        shaft => lit.tone_of(:set(index), lit.shafts[shaft]).name
      )
      "{lit.planet_tone(box, index).name}: {members.join(" ")}"
    })

    expect tones.join(", ") == wanted
    expect lit.shafts.all(look => look.tone != :held or look.direction == 0)
  }
}

test "a gear that helps to stop the input may be free to turn, and its other meshes aren't held" {
  box = parse.read("""
    shaft in
    shaft drum with in
    shaft out with in
    shaft lay
    shaft pump
    input in
    output out
    planetary P sun 24 on in ring 48 on drum carrier on out
    gear a 24 on drum
    gear b 36 on lay
    gear p 10 on pump
    mesh b a p
    gear c 24 on out
    gear d 24 on lay
    mesh c d
    """)
  lit = of_speed(box, layout.lay_out(box, 1), [], drive.trace(box, []))
  expect gears_where(box, lit, look => look.tone == :locked) == "a b c d"
  expect lit.tone_of(:mesh(1), lit.gears[0]) == :still
}
