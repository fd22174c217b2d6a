// Gearboxes that several modules' tests use.
import random
import ./gearbox { Gearbox }
import ./parse

pub const five_speed: Str = embed "../examples/five-speed.box"
pub const twin_countershaft: Str = embed "../examples/twin-countershaft.box"
pub const dual_clutch: Str = embed "../examples/dual-clutch.box"
pub const simpson: Str = embed "../examples/simpson.box"
pub const eight: Str = embed "../examples/eight.box"
pub const truck: Str = embed "../examples/truck.box"
pub const transaxle: Str = embed "../examples/transaxle.box"

// Ahead is a plain pair, and astern goes through an idler.
pub const marine: Str = """
  shaft engine
  shaft prop
  shaft idle
  input engine
  output prop
  gear a 20 loose on engine
  gear b 50 on prop
  mesh a b
  gear c 18 loose on engine
  gear i 21 on idle
  gear d 40 on prop
  mesh c i d
  clutch ahead a
  clutch astern c
  """

// A shuttle like the marine box's, followed by two stages of two speeds.
pub const tractor: Str = """
  shaft engine
  shaft idle
  shaft a
  shaft b
  shaft out
  input engine
  output out
  gear f1 25 loose on engine
  gear f2 30 on a
  mesh f1 f2
  gear r1 22 loose on engine
  gear ri 19 on idle
  gear r2 27 on a
  mesh r1 ri r2
  clutch fwd f1
  clutch rev r1
  gear a1 18 on a
  gear b1 42 loose on b
  mesh a1 b1
  gear a2 28 on a
  gear b2 32 loose on b
  mesh a2 b2
  clutch s1 b1
  clutch s2 b2
  gear l1 15 on b
  gear l2 45 loose on out
  mesh l1 l2
  gear h1 30 on b
  gear h2 30 loose on out
  mesh h1 h2
  clutch lo l2
  clutch hi h2
  """

// A set that reverses, and then a plain pair.
pub const shuttle: Str = """
  title Planetary reverse with a drop gear
  shaft in
  shaft arm with in
  shaft drum with in
  shaft out
  input in
  output out
  planetary P sun 40 on in ring 64 on drum carrier on arm
  brake astern arm
  clutch ahead in arm
  gear pinion 20 on drum
  gear wheel 50 on out
  mesh pinion wheel

  """

// The input drives both the sun and the ring.
pub const split: Str = """
  title Split power
  shaft in
  shaft drum with in
  shaft out with in
  shaft lay
  shaft idler
  input in
  output out
  planetary P sun 30 on in ring 60 on drum carrier on out
  gear a 20 on in
  gear i 17 on idler
  gear b 40 on lay
  mesh a i b
  gear l1 20 loose on lay
  gear d1 40 on drum
  mesh l1 d1
  gear l2 30 loose on lay
  gear d2 30 on drum
  mesh l2 d2
  gear l3 36 loose on lay
  gear d3 24 on drum
  mesh l3 d3
  clutch slow l1
  clutch even l2
  clutch fast l3

  """

// The example in README.md.
pub const two_speed: Str = """
  title Two speeds
  shaft engine
  shaft main with engine
  shaft lay
  input engine
  output main
  gear head 20 on engine
  gear drive 30 on lay
  mesh head drive
  gear small 15 on lay
  gear large 35 loose on main
  mesh small large
  clutch low large
  clutch direct engine main

  """

pub const three_speed: Str = """
  shaft in
  shaft out
  input in
  output out
  gear a1 14 on in
  gear b1 42 loose on out
  mesh a1 b1
  gear a2 20 on in
  gear b2 36 loose on out
  mesh a2 b2
  gear a3 28 on in
  gear b3 28 loose on out
  mesh a3 b3
  clutch C1 b1
  clutch C2 b2
  clutch C3 b3

  """

pub fn engage(box: Gearbox, names: Str) -> List<Size> {
  names.words()
    .map(name => box.clutches.find_where(clutch => clutch.name == name) else panic("typo"))
}

// Describes a small gearbox of any shape, with few tooth counts so that loops sometimes agree. It
// always reads, but may be locked, or impossible to arrange.
pub fn random_text(seed: Int) -> Text {
  var rng = random.new(seed), text = "", axes = List<Int>()
  for shaft in 0..rng.between(2, 7) {
    if shaft >= 2 and rng.chance(0.5) {
      other = rng.below(shaft)
      text.add("shaft s{shaft} {if rng.chance(0.5) { "with" } else { "around" }} s{other}\n")
      if rng.chance(0.6) { text.add("clutch K{shaft} s{shaft} s{other}\n") }
      for third in 0..shaft {
        if third != other and axes[third] == axes[other] and rng.chance(0.3) {
          text.add("clutch K{shaft}.{third} s{shaft} s{third}\n")
        }
      }

      axes.push(axes[other])
    } else {
      text.add("shaft s{shaft}\n")
      axes.push(shaft)
    }
  }

  text.add("input s{rng.below(axes.size)}\noutput s{rng.below(axes.size)}\n")
  for train in 0..rng.between(0, 6) {
    var used = List<Int>()
    for _ in 0..rng.between(2, 5) {
      shaft = rng.below(axes.size)
      if used.has(axes[shaft]) { continue }
      name = "g{train}.{used.size}"
      is_loose = rng.chance(0.4)
      teeth = [12, 24, 24, 36, 90][rng.below(5)]
      text.add("gear {name} {teeth} {if is_loose { "loose " } else { "" }}on s{shaft}\n")
      if is_loose and rng.chance(0.8) { text.add("clutch C{name} {name}\n") }
      if used.size > 0 {
        mate = rng.below(used.size)
        text.add("mesh {name} g{train}.{mate}\n")
        if mate > 0 and rng.chance(0.2) { text.add("mesh {name} g{train}.0\n") }
      }

      used.push(axes[shaft])
    }
  }

  text
}

// Adds order lines that have no mistake, though no sheet may be able to show them.
pub fn with_orders(text: Str, seed: Int) -> Text {
  var rng = random.new(seed), names = parse.read(text).gears.map(gear => gear.name), lines = ""
  rng.shuffle(edit names)
  for _ in 0..rng.between(1, 3) {
    picked = names.filter(_ => rng.chance(0.4))
    if picked.size > 1 { lines.add("order {picked.join(" ")}\n") }
  }

  "{text}\n{lines}"
}

// Two axes with three shafts each. With the hollow ones side by side, their gears would have to
// come in a ring: a's beside c's, c's beside b's, b's beside d's, and d's beside a's.
pub const stacked_sleeves: Str = """
  shaft p
  shaft a around p
  shaft b around p
  shaft q
  shaft c around q
  shaft d around q
  input p
  output q
  gear ac 20 on a
  gear ad 20 on a
  gear bc 20 on b
  gear bd 20 on b
  gear ca 20 on c
  gear cb 20 on c
  gear da 20 on d
  gear db 20 on d
  mesh ac ca
  mesh ad da
  mesh bc cb
  mesh bd db
  """

// Each of three shafts on one axis meets each of three on another, which no flat page can show.
pub const unbuildable: Text = stacked_sleeves
  + ["pq", "pc", "pd", "aq", "bq"]
    .map(pair => {
      (x, y) = (pair[..1], pair[1..])
      "\ngear {x}{y} 20 loose on {x}\ngear {y}{x} 20 on {y}\nmesh {x}{y} {y}{x}"
    })
    .join("")

// Describes six shafts crowded onto two axes, which often can't be arranged.
pub fn crowded_text(seed: Int) -> Text {
  var rng = random.new(seed), text = ""
  for axis in ["p", "q"] {
    text.add("shaft {axis}0\n")
    for i in 1..3 {
      relation = if rng.chance(0.4) { "with" } else { "around" }
      text.add("shaft {axis}{i} {relation} {axis}{rng.below(i)}\n")
    }
  }

  text.add("input p{rng.below(3)}\noutput {["p", "q"][rng.below(2)]}{rng.below(3)}\n")
  for (a, b) in [(0, 1), (0, 2), (1, 2)] {
    if rng.chance(0.3) { text.add("clutch K{a}{b} p{a} p{b}\n") }
  }

  for i in 0..rng.between(3, 7) {
    text.add("gear a{i} 20 on p{rng.below(3)}\ngear b{i} 30 on q{rng.below(3)}\nmesh a{i} b{i}\n")
  }

  text
}

// Describes up to five shafts on one axis, with gears that can come in any order.
pub fn coaxial_text(seed: Int) -> Text {
  var rng = random.new(seed), text = "shaft apart\ninput apart\nshaft s0\n"
  count = rng.between(3, 5)
  for i in 1..count {
    other = rng.below(i)
    text.add("shaft s{i} {if rng.chance(0.4) { "with" } else { "around" }} s{other}\n")
    if rng.chance(0.1) { text.add("clutch K{i} s{i} s{other}\n") }
  }

  for i in 0..rng.between(3, 9) { text.add("gear g{i} 20 on s{rng.below(count)}\n") }
  text + "output {if rng.chance(0.7) { "apart" } else { "s{rng.below(count)}" }}\n"
}

// Describes three shafts on one axis, with a clutch or two, and an order for all of their gears.
pub fn clutched_text(seed: Int) -> Text {
  var rng = random.new(seed), text = "shaft s0\n", order = "order"
  for i in 1..3 {
    text.add("shaft s{i} {if rng.chance(0.6) { "with" } else { "around" }} s{rng.below(i)}\n")
  }

  for (a, b) in rng.sample([(0, 1), (0, 2), (1, 2)], rng.between(1, 2)) {
    text.add("clutch K{a}{b} s{a} s{b}\n")
  }

  for i in 0..rng.between(3, 4) {
    text.add("gear g{i} 20 on s{rng.below(3)}\n")
    order.add(" g{i}")
  }

  text + "input s{rng.below(3)}\noutput s{rng.below(3)}\n{order}\n"
}

// Describes two axes whose flanges are often on sleeves, with an order for some of their meshes.
pub fn flanged_text(seed: Int) -> Text {
  var rng = random.new(seed), text = "", names = List<Text>()
  for axis in ["p", "q"] {
    relation = if rng.chance(0.2) { "with" } else { "around" }
    text.add("shaft {axis}0\nshaft {axis}1 {relation} {axis}0\n")
  }

  text.add("input {["p0", "p1", "p1", "p1"][rng.below(4)]}\n")
  text.add("output {["p0", "p1", "q0", "q1", "q1", "q1"][rng.below(6)]}\n")
  for i in 0..rng.between(3, 4) {
    text.add("gear a{i} 20 on p{rng.below(2)}\ngear b{i} 30 on q{rng.below(2)}\nmesh a{i} b{i}\n")
    names.push("a{i}")
  }

  text + "order {names.first_items(rng.between(2, 4)).join(" ")}\n"
}

// Describes up to seven shafts on the input's axis, of which most have no gear or clutch.
pub fn spare_text(seed: Int) -> Text {
  var rng = random.new(seed), text = "shaft s0\n"
  count = rng.between(3, 7)
  for i in 1..count {
    other = rng.below(i)
    text.add("shaft s{i} {if rng.chance(0.4) { "with" } else { "around" }} s{other}\n")
    if rng.chance(0.05) { text.add("clutch K{i} s{i} s{other}\n") }
  }

  for i in 0..rng.between(0, 2) { text.add("gear g{i} 20 on s{rng.below(count)}\n") }
  text + "input s{rng.below(count)}\noutput s{rng.below(count)}\n"
}

// Describes one to three sets on an axis, with clutches, brakes and often a countershaft. It has
// few tooth counts, so that branches sometimes agree or cancel.
pub fn planetary_text(seed: Int) -> Text {
  var rng = random.new(seed), text = "shaft s0\nshaft lay\ninput s0\n"
  count = rng.between(3, 6)
  shafts = List.filled_by(count, i => "s{i}")
  for i in 1..count {
    text.add("shaft s{i} {if rng.chance(0.9) { "with" } else { "around" }} s{rng.below(i)}\n")
  }

  for i in 0..rng.between(1, count / 2) {
    on = rng.sample(shafts, 3)
    (sun, ring) = [(2, 4), (2, 4), (2, 6), (3, 5)][rng.below(4)]
    text.add("planetary P{i} sun {sun} on {on[0]} ring {ring} on {on[1]} carrier on {on[2]}\n")
  }

  for a in 0..count {
    if rng.chance(0.3) { text.add("brake B{a} s{a}\n") }
    for b in 0..a {
      if rng.chance(0.2) { text.add("clutch K{a}{b} s{a} s{b}\n") }
    }
  }

  trains = if rng.chance(0.5) { 0 } else { rng.between(1, 3) }
  for i in 0..trains {
    is_loose = rng.chance(0.5)
    text.add("gear a{i} {rng.between(1, 2)} on s{rng.below(count)}\n")
    text.add("gear b{i} {rng.between(1, 2)} {if is_loose { "loose " } else { "" }}on lay\n")
    text.add(
      if rng.chance(0.3) {
        "shaft j{i}\ngear i{i} 1 on j{i}\nmesh a{i} i{i} b{i}\n"
      } else {
        "mesh a{i} b{i}\n"
      }
    )

    if is_loose { text.add("clutch C{i} b{i}\n") }
  }

  if trains > 0 and rng.chance(0.2) { text.add("brake stop lay\n") }
  text + "output {if trains > 0 and rng.chance(0.3) { "lay" } else { shafts[count - 1] }}\n"
}
