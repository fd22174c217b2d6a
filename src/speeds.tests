import random
import ./model
import ./parse
import ./samples

fn listing(text: Str) -> Text {
  box = parse.read(text)
  find(box, 100)
    .map(speed => "{speed.name}={speed.clutches.map(c => box.clutches[c].name).join("+")}")
    .join(" ")
}

test "speeds are numbered from the lowest gear up, with reverse last" {
  expect listing(samples.five_speed) == "1=C1 2=C2 3=C3 4=C4 5=C5 R=CR"
  expect listing(samples.dual_clutch) == "1=K1+S1 2=K2+S2 3=K1+S3 4=K2+S4 5=K1+S5 6=K2+S6 R=K2+SR"
}

// A row of two-speed stages, each of which doubles the number of speeds.
fn stages(count: Int, output: Int) -> Text {
  var text = "shaft s0\ninput s0\n"
  for i in 1..=count {
    text.add("shaft s{i}\n")
    for teeth in [20, 30] {
      id = "{i}.{teeth}"
      text.add("gear a{id} 10 on s{i - 1}\ngear b{id} {teeth} loose on s{i}\n")
      text.add("mesh a{id} b{id}\nclutch C{id} b{id}\n")
    }
  }

  text + "output s{output}\n"
}

test "forward is the way that most speeds turn, even against the input" {
  expect listing(stages(1, 1)) == "1=C1.30 2=C1.20"
}

test "most speeds are forward even if they pass through more meshes" {
  text = """
    shaft in
    shaft out
    shaft j
    shaft k
    input in
    output out
    gear a 20 loose on in
    gear b 30 on out
    mesh a b
    gear c 12 loose on in
    gear d 19 on j
    gear e 36 on out
    mesh c d e
    gear f 16 loose on in
    gear g 21 on k
    gear h 32 on out
    mesh f g h
    clutch A a
    clutch C c
    clutch F f
    """
  expect listing(text) == "1=C 2=F R=A"
}

test "twin countershafts count once" {
  text = """
    shaft in
    shaft main with in
    shaft upper
    shaft lower
    shaft idle
    input in
    output main
    gear head 20 on in
    gear u1 40 on upper
    gear l1 40 on lower
    mesh u1 head l1
    gear u2 15 on upper
    gear l2 15 on lower
    gear wheel 45 loose on main
    mesh u2 wheel l2
    gear u3 12 on upper
    gear i 17 on idle
    gear back 42 loose on main
    mesh u3 i back
    clutch go wheel
    clutch rev back
    """
  expect listing(text) == "1=go R=rev"
}

test "with as many speeds and meshes each way, forward is with the input" {
  text = """
    shaft in
    shaft out
    shaft j
    shaft k
    shaft m
    shaft n
    input in
    output out
    gear a1 20 loose on in
    gear a2 30 on out
    mesh a1 a2
    gear b1 10 loose on in
    gear b2 17 on j
    gear b3 19 on k
    gear b4 40 on out
    mesh b1 b2 b3 b4
    gear c1 12 loose on in
    gear c2 21 on m
    gear c3 36 on out
    mesh c1 c2 c3
    gear d1 16 loose on in
    gear d2 23 on n
    gear d3 32 on out
    mesh d1 d2 d3
    clutch A a1
    clutch B b1
    clutch C c1
    clutch D d1
    """
  expect listing(text) == "1=C 2=D R1=B R2=A"
}

// Each speed is a direct drive, or a loose gear with one or two chains of meshes to the output. A
// gear in a chain is an idler or half of a cluster, so the fewest joints may have the most meshes.
fn branches(seed: Int) -> Text {
  var rng = random.new(seed), text = "shaft in\nshaft out with in\ninput in\noutput out\n"
  has_direct = rng.chance(0.3)
  if has_direct { text.add("clutch direct in out\n") }
  for speed in 0..rng.between(2, 4) - if has_direct { 1 } else { 0 } {
    text.add("gear g{speed} {rng.between(10, 40)} loose on in\nclutch C{speed} g{speed}\n")
    parity = rng.below(2)
    for chain in 0..rng.between(1, 2) {
      var last = "g{speed}"
      for step in 0..1 + parity + 2 * rng.below(2) {
        id = "{speed}.{chain}.{step}"
        text.add("shaft s{id}\ngear a{id} 20 on s{id}\nmesh {last} a{id}\n")
        last = "a{id}"
        if rng.chance(0.5) {
          text.add("gear b{id} 20 on s{id}\n")
          last = "b{id}"
        }
      }

      text.add("gear end{speed}.{chain} 20 on out\nmesh {last} end{speed}.{chain}\n")
    }
  }

  text
}

test "forward has more speeds than reverse, or else fewer meshes, or else turns with the input" {
  var settled_by = [0, 0, 0]
  for seed in 0..1000 {
    box = parse.read(branches(seed))
    var forward = List<Int>(), backward = List<Int>()
    for speed in find(box, 100) {
      edit side = if speed.name.starts_with("R") { backward } else { forward }
      side.push(model.fewest_meshes(box, speed.clutches))
    }

    // Each mesh reverses, so an even number of them turns the output with the input.
    way = forward[0] % 2
    expect forward.all(meshes => meshes % 2 == way) and backward.all(meshes => meshes % 2 != way)
    if forward.size != backward.size {
      expect forward.size > backward.size
      settled_by[0] += 1
    } else if forward.sum() != backward.sum() {
      expect forward.sum() < backward.sum()
      settled_by[1] += 1
    } else {
      expect way == 0
      settled_by[2] += 1
    }
  }

  expect settled_by.all(count => count > 10)
}

test "a gearbox with no clutches has one speed or none" {
  expect listing("shaft a\ninput a\noutput a") == "1="
  expect listing("shaft a\nshaft b\ninput a\noutput b") == ""
}

test "a gearbox that's always jammed has only locked speeds" {
  expect listing(samples.twin_countershaft.replace("L2 28", "L2 29")) == "X1=C1 X2=C2 X3=C3"
}

test "too many speeds are refused, but clutches that lead nowhere cost nothing" {
  expect find(parse.read(stages(3, 3)), 8).size == 8
  expect find(parse.read(stages(3, 3)), 7) fails TooManySpeeds { limit: 7 }
  expect find(parse.read(stages(60, 60)), 50) fails TooManySpeeds { limit: 50 }
  expect find(parse.read(stages(60, 1)), 50).size == 2
}

test "finds just the combinations that connect with no clutch to spare" {
  var total = 0
  for seed in 0..400 {
    box = parse.read(samples.random_text(seed))
    all = model.combinations(box)
    if all.size > 64 or model.is_jammed(box, model.with_engaged(box, [])) { continue }

    // A combination that jams stops the input too, but no speed is one, or part of one.
    connecting = all.filter(chosen => {
      known = model.with_engaged(box, chosen)
      model.is_connected(box, known) and not model.is_jammed(box, known)
    })

    least = connecting.filter(a => connecting.all(b => a == b or b.any(c => not a.has(c))))
    expect find(box, 100).map(speed => speed.clutches).sorted() == least.sorted()
    total += least.size
  }

  expect total > 100
}

test "with sets, finds just the combinations that give a ratio with nothing to spare" {
  set_time_limit(120s)
  var total = 0, locked = 0
  for seed in 0..1000 {
    box = parse.read(samples.planetary_text(seed))
    all = model.combinations(box)
    if all.size > 128 { continue }
    if model.answer(box, []) is :jam | :stall {
      expect find(box, 100) == [Speed { name: "X", clutches: [] }]
      locked += 1
      continue
    }

    driving = all.filter(chosen => model.answer(box, chosen) == :ratio)
    least = driving.filter(a => driving.all(b => a == b or b.any(c => not a.has(c))))
    expect find(box, 100).map(speed => speed.clutches).sorted() == least.sorted()
    total += least.size
  }

  expect total > 1000 and locked > 10
}

test "a brake doesn't make clutches that lead nowhere cost anything" {
  expect find(parse.read(stages(3, 3) + "brake park s3"), 8).size == 8
  expect find(parse.read(stages(60, 60) + "brake park s1"), 50) fails TooManySpeeds { limit: 50 }
  expect find(parse.read(stages(60, 1) + "brake park s60"), 50).size == 2
  expect find(parse.read(stages(60, 60).replace("input s0", "shaft x\ninput x\nbrake B x")), 50)
    .is_empty()
}

// A set that reverses, beside a way through this many meshes that doesn't.
fn set_or_meshes(meshes: Int) -> Text {
  var text = """
    shaft in
    shaft arm with in
    shaft out with in
    input in
    output out
    planetary P sun 20 on in ring 60 on out carrier on arm
    brake set arm
    gear g0 20 loose on in
    clutch meshes g0

    """
  for i in 1..meshes {
    text.add("shaft s{i}\ngear g{i} 20 on s{i}\nmesh g{i - 1} g{i}\n")
  }

  text + "gear last 30 on out\nmesh g{meshes - 1} last\n"
}

test "passing through a set counts two meshes, and a set that idles is no way through" {
  expect listing(set_or_meshes(2)) == "1=meshes R=set"
  expect listing(set_or_meshes(4)) == "1=set R=meshes"
}

test "a set that turns as one counts no meshes" {
  expect listing(samples.shuttle) == "1=ahead R=astern"
}
