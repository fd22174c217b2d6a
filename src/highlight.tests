import ./parse
import ./samples

fn light(clutches: Str, check: fn(Gearbox, Layout, Highlight)) {
  box = parse.read(samples.five_speed)
  laid_out = layout.lay_out(box, 1)
  engaged = samples.engage(box, clutches)
  check(box, laid_out, of_speed(box, laid_out, engaged, power.trace(box, engaged)))
}

fn gears_where(box: Gearbox, lit: Highlight, wanted: fn(Look) -> Bool) -> Text {
  var names = List<Text>()
  for gear, look in lit.gears {
    if wanted(look) { names.push(box.gears[gear].name) }
  }

  names.join(" ")
}

test "a speed lights its gears, and each shaft only between where the power enters and leaves" {
  light("C5", (box, laid_out, lit) => {
    expect gears_where(box, lit, look => look.tone == :power) == "head drive L5 M5"
    along = laid_out.along
    expect lit.stretches[0] == (along.input_x, along.gears[0].x)
    expect lit.stretches[1] == (along.gears[9].x, along.output_x)
    expect lit.stretches[2] is some((left, right))
      and left == along.gears[1].x
      and (right - along.gears[8].x).abs() == gear_half_width
    expect lit.stretches[3] is none
  })
}

test "in reverse, the output turns against the input" {
  light("CR", (box, _, lit) => {
    expect lit.terminals
      == (Look { tone: :power, direction: 1 }, Look { tone: :power, direction: -1 })
    expect gears_where(box, lit, look => look.direction == 1) == "head M1 M2 M3 L5 IR"
  })
}

test "in neutral nothing is lit, and what the output holds stands still" {
  light("", (box, _, lit) => {
    expect gears_where(box, lit, look => look.tone != :idle) == "L5 M5"
    expect lit.stretches.all(stretch => stretch is none)
    expect lit.terminals.1 == Look { tone: :still }
  })
}

test "a lock lights both demands, and the shaft that they fight over" {
  light("C1 C2", (box, _, lit) => {
    expect gears_where(box, lit, look => look.tone == :locked) == "head drive L1 M1 L2 M2"
    expect lit.shafts.map(look => look.tone) == [:still, :locked, :still, :still]
    expect lit.gears.all(look => look.direction == 0)
  })
}
