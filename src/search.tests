import random
import ./building
import ./indexes { counting }
import ./parse
import ./samples

const plenty = 10_000_000

fn solve(text: Str, work: Int, fit: nesting.Fit = :direct) -> List<Size> {
  box = parse.read(text)
  all = stations.list(box)
  empty = Nesting.new(box, all, fit, :plain)
  order = buildable_order(box, all, empty, work)
  expect order.sorted() == counting(all.size)
  expect empty.spans_for(box, all, order) is not none
  order
}

// Tries every order, with no shortcuts.
fn can_finish(box: Gearbox, nesting: Nesting, waiting: [Station]) -> Bool {
  for at, station in waiting {
    if not nesting.can_place(box, station) { continue }
    var next = copy nesting
    next.place(box, station)
    if can_finish(box, next, waiting[..at] + waiting[at + 1..]) { return true }
  }

  waiting.is_empty()
}

test "the examples can be built" {
  _ = solve(each(samples.five_speed, samples.dual_clutch, samples.twin_countershaft), plenty)
}

test "an order is found just when trying them all finds one, with order lines or without" {
  set_time_limit(120s)
  fit = each(nesting.Fit.all)
  (has_orders, seeds, least_possible) = each((false, 6000, 1000), (true, 4000, 300))
  var possible = 0, impossible = 0
  for seed in 0..seeds {
    plain = if seed % 2 == 0 { samples.random_text(seed) } else { samples.crowded_text(seed) }
    text = if has_orders { samples.with_orders(plain, seed) } else { plain }
    box = parse.read(text)
    all = stations.list(box) catch stations.Misordered(_) {
      expect has_orders
      continue
    }

    if all.size > 10 or (has_orders and box.orders.is_empty()) { continue }
    if can_finish(box, Nesting.new(box, all, fit, :plain), all) {
      expect building.keeps_the_order_lines(box, solve(text, plenty, fit).map(index => all[index]))
      possible += 1
    } else {
      expect solve(text, plenty, fit) fails NoOrder.impossible(_)
      impossible += 1
    }
  }

  expect possible > least_possible and impossible > 50
}

test "an impossible corner of a large gearbox is named, and isn't mistaken for a hard search" {
  var text = ""
  for i in 0..30 {
    text.add("shaft p{i}\nshaft q{i} with p{i}\nclutch K{i} p{i} q{i}\n")
  }

  text.add(samples.unbuildable)
  expect solve(text, plenty, each(nesting.Fit.all)) fails NoOrder.impossible([
    60, 61, 62, 63, 64, 65,
  ])
  expect solve(text, 100) fails NoOrder.gave_up
}

// Makes a gearbox from left to right, so that it can be built, and then shuffles its meshes.
fn planted(seed: Int, axis_count: Int, mesh_count: Int) -> Text {
  var rng = random.new(seed), text = "shaft drive\ninput drive\noutput drive\n"
  var open = List.filled_by(axis_count, axis => ["s{axis}"] + List<Text>())
  for axis in 0..axis_count { text.add("shaft s{axis}\n") }

  var meshes = List<Text>()
  for mesh in 0..mesh_count {
    first = rng.below(axis_count - 1)
    var lines = ""
    for axis in [first, first + 1] {
      edit stack = open[axis]
      id = "{mesh}.{axis}"
      if stack.size > 1 and rng.chance(0.4) { _ = stack.pop() }
      if rng.chance(0.25) {
        text.add("shaft h{id} around {stack[stack.size - 1]}\n")
        stack.push("h{id}")
      }

      lines.add("gear g{id} 20 on {stack[stack.size - 1]}\n")
    }

    meshes.push(lines + "mesh g{mesh}.{first} g{mesh}.{first + 1}\n")
  }

  rng.shuffle(edit meshes)
  text + meshes.join("")
}

test "an order is found for tangles of hollow shafts that are beyond any real gearbox" {
  set_time_limit(120s)
  for seed in 0..100 { _ = solve(planted(seed, 5, 40), plenty) }
}

// Three shafts in a row, driven from one to the next by sleeves that each have a clutch pack.
fn powershift(packs: Int, relation: Str) -> Text {
  var text = "shaft A\nshaft B\nshaft C\ninput A\noutput C\n", clutches = ["", ""] + List<Text>()
  for i in 0..packs {
    (own, next) = if i % 2 == 0 { ("A", "B") } else { ("B", "C") }
    text.add("shaft h{i} {relation} {own}\n")
    text.add("gear a{i} {20 + i} on h{i}\ngear b{i} 40 on {next}\nmesh a{i} b{i}\n")
    clutches[i % 2].add("clutch K{i} h{i} {own}\n")
  }

  text + clutches.join("")
}

test "a powershift gearbox with eight clutch packs can be built" {
  _ = solve(powershift(8, "with"), plenty)
}

// The power zigzags through clusters on two axes, and every other one can drive the output.
fn meander(clusters: Int, relation: Str) -> Text {
  var text = "shaft c0\nshaft feed\ninput c0\noutput feed\n"
  for i in 1..=clusters {
    text.add("shaft c{i} {relation} {if i % 2 == 0 { "c0" } else { "feed" }}\n")
    text.add("gear a{i} 20 on c{i - 1}\ngear b{i} 40 on c{i}\nmesh a{i} b{i}\n")
    if i % 2 == 1 { text.add("clutch K{i} c{i} feed\n") }
  }

  text
}

// Range groups stand end to end, and each drives the next directly or through its own layshaft.
fn ranges(groups: Int, relation: Str) -> Text {
  var text = "shaft m0\nshaft l0\ninput m0\n"
  for i in 1..=groups {
    text.add("shaft m{i} with m0\nshaft l{i} {relation} l0\nclutch D{i} m{i - 1} m{i}\n")
    text.add("gear a{i} 20 on m{i - 1}\ngear b{i} 30 on l{i}\nmesh a{i} b{i}\n")
    text.add("gear c{i} 20 on l{i}\ngear d{i} 30 loose on m{i}\nmesh c{i} d{i}\n")
  }

  text + "output m{groups}\n"
}

// The same gearbox, with its gears and its clutches listed in another order.
fn relisted(text: Str, seed: Int) -> Text {
  var rng = random.new(seed), lines = text.lines()
  rng.shuffle(edit lines)
  of_kind =
    ["gear", "mesh", "clutch"].flat_map(kind => lines.filter(line => line.starts_with(kind)))
  (text.lines().filter(line => not of_kind.has(line)) + of_kind).join("\n")
}

test "each common design can be built at any real size, in whatever order it's listed" {
  set_time_limit(120s)
  relation = each("with", "around")
  for size in 2..=20 {
    for text in [powershift(size, relation), meander(size, relation), ranges(size / 2, relation)] {
      for seed in 0..10 { _ = solve(relisted(text, seed), plenty) }
    }
  }
}
