import ./model
import ./parse
import ./samples

fn listing(text: Str) -> Text {
  box = parse.read(text)
  find(box, 100)
    .map(speed => "{speed.name}={speed.clutches.map(c => box.clutches[c].name).join("+")}")
    .join(" ")
}

test "speeds are numbered from the lowest gear up, with reverse last" {
  expect listing(samples.five_speed) == "1=C1 2=C2 3=C3 4=C4 5=C5 R=CR"
  expect listing(samples.dual_clutch) == "1=K1+S1 2=K2+S2 3=K1+S3 4=K2+S4 5=K1+S5 6=K2+S6 R=K2+SR"
}

// A row of two-speed stages, each of which doubles the number of speeds.
fn stages(count: Int, output: Int) -> Text {
  var text = "shaft s0\ninput s0\n"
  for i in 1..=count {
    text.add("shaft s{i}\n")
    for teeth in [20, 30] {
      id = "{i}.{teeth}"
      text.add("gear a{id} 10 on s{i - 1}\ngear b{id} {teeth} loose on s{i}\n")
      text.add("mesh a{id} b{id}\nclutch C{id} b{id}\n")
    }
  }

  text + "output s{output}\n"
}

test "forward is the way that most speeds turn, even against the input" {
  expect listing(stages(1, 1)) == "1=C1.30 2=C1.20"
}

test "a gearbox with no clutches has one speed or none" {
  expect listing("shaft a\ninput a\noutput a") == "1="
  expect listing("shaft a\nshaft b\ninput a\noutput b") == ""
}

test "a gearbox that's always jammed has only locked speeds" {
  expect listing(samples.twin_countershaft.replace("L2 28", "L2 29")) == "X1=C1 X2=C2 X3=C3"
}

test "too many speeds are refused, but clutches that lead nowhere cost nothing" {
  expect find(parse.read(stages(3, 3)), 8).size == 8
  expect find(parse.read(stages(3, 3)), 7) fails TooManySpeeds { limit: 7 }
  expect find(parse.read(stages(60, 60)), 50) fails TooManySpeeds { limit: 50 }
  expect find(parse.read(stages(60, 1)), 50).size == 2
}

test "finds just the combinations that connect with no clutch to spare" {
  var total = 0
  for seed in 0..400 {
    box = parse.read(samples.random_text(seed))
    all = model.combinations(box)
    if all.size > 64 or model.is_jammed(box, model.with_engaged(box, [])) { continue }

    // A combination that jams stops the input too, but no speed is one, or part of one.
    connecting = all.filter(chosen => {
      known = model.with_engaged(box, chosen)
      model.is_connected(box, known) and not model.is_jammed(box, known)
    })

    least = connecting.filter(a => connecting.all(b => a == b or b.any(c => not a.has(c))))
    expect find(box, 100).map(speed => speed.clutches).sorted() == least.sorted()
    total += least.size
  }

  expect total > 100
}
