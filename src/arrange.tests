import ./building { can_build_some_order, permutations }
import ./costs { Candidate, assess, shaft_length }
import ./crossings
import ./parse
import ./samples

// The shafts from top to bottom, each with the one that it surrounds.
fn shafts_in(text: Str) -> Text {
  box = parse.read(text)
  found = arrange(box, 1)
  counting(box.shafts.size)
    .sorted_by(shaft => found.rows[box.shafts[shaft].axis])
    .map(shaft => {
      around = if found.spans[shaft].core is some(core) { "({box.shafts[core].name})" } else { "" }
      "{box.shafts[shaft].name}{around}"
    })
    .join(" ")
}

test "an idler goes between the shafts that it joins, and a main shaft stays solid" {
  expect shafts_in(samples.five_speed) == "input main idler lay"
}

test "twin countershafts go on either side of the main shaft" {
  expect shafts_in(samples.twin_countershaft) == "upper input main lower"
}

test "a shaft is made hollow when it can't stand at an end" {
  text = """
    shaft through
    shaft sleeve with through
    input through
    output through
    gear g 20 on sleeve
    """
  expect shafts_in(text) == "through sleeve(through)"
}

test "a spare shaft goes around a sleeve that has both flanges, and their core sticks out" {
  text = """
    shaft core
    shaft through around core
    shaft spare around core
    input through
    output through
    """
  expect shafts_in(text) == "core through(core) spare(through)"
}

test "a chain of shafts that's listed in a jumble is put in order" {
  var text = ""
  for shaft in [3, 0, 5, 1, 6, 4, 2] { text.add("shaft s{shaft}\n") }
  for i in [4, 1, 5, 0, 3, 2] {
    text.add("gear a{i} 20 on s{i}\ngear b{i} 30 on s{i + 1}\nmesh a{i} b{i}\n")
  }

  expect shafts_in(text + "input s0\noutput s6") is "s0 s1 s2 s3 s4 s5 s6" | "s6 s5 s4 s3 s2 s1 s0"
}

fn direct(box: Gearbox, all: [Station]) -> Scoring {
  Scoring { empty: Nesting.new(box, all, :direct, :plain), stray_cost: stray_shaft }
}

// Every order of the axes and the stations that can be built with no stacked sleeve.
fn every_direct_candidate(box: Gearbox, all: [Station]) -> List<Candidate> {
  (scoring, orders) = (direct(box, all), permutations(all.size))
  permutations(box.axis_count)
    .flat_map(axes => orders.filter_map(order => assess(box, all, scoring, axes, order)))
}

test "a small gearbox gets the tidiest arrangement, apart from following the listed order" {
  set_time_limit(120s)
  has_orders = each(false, true)
  var tried = 0
  for seed in 0..if has_orders { 3000 } else { 300 } {
    text = samples.random_text(seed)
    box = parse.read(if has_orders { samples.with_orders(text, seed) } else { text })
    all = stations.list(box) catch stations.Misordered(_) { continue }
    if all.size > 7 or box.axis_count > 4 or (has_orders and box.orders.is_empty()) { continue }
    least = every_direct_candidate(box, all).map(candidate => candidate.cost).min() else continue
    found = arrange(box, 1)
    order: List<Size> =
      found.stations.map(station => all.find(station) else panic("no station is made up"))
    chosen = assess(box, all, direct(box, all), positions_in(found.rows), order)
      else panic("it can be built")
    expect chosen.cost < least + shaft_length
    tried += 1
  }

  expect tried > 100
}

test "a sleeve with ordered gears is turned around to put the output on the right" {
  text = """
    shaft core
    shaft sleeve around core
    input core
    output sleeve
    gear a 20 on sleeve
    gear b 20 on sleeve
    gear c 20 on core
    order a b
    """
  expect arrange(parse.read(text), 1).stations.map(station => station.purpose)
    == [:input, :train([2]), :train([0]), :train([1]), :output]
}

test "two sleeves around one shaft are stacked if they can't stand side by side" {
  shafts = shafts_in(samples.stacked_sleeves)
  expect ["a(b)", "b(a)", "c(d)", "d(c)"].count(stacked => shafts.contains(stacked)) == 1
}

test "spare shafts are never refused, and stack no sleeve that could sit right on its core" {
  set_time_limit(120s)
  var stacked = 0
  for seed in 0..600 {
    box = parse.read(samples.spare_text(seed))
    all = stations.list(box)
    if all.size > 7 { continue }
    spans = arrange(box, 1).spans
    if counting(spans.size)
        .all(s => box.shafts[s].core is none or spans[s].core == box.shafts[s].core) {
      continue
    }

    expect every_direct_candidate(box, all).all(candidate => candidate.strays > 0)
    stacked += 1
  }

  expect stacked > 10
}

// That what isn't refused can be built is `lay_out`'s claim.
test "a gearbox is called impossible only if no order and no nesting can be built" {
  set_time_limit(120s)
  var refused = 0
  for seed in 0..3000 {
    box = parse.read(samples.crowded_text(seed))
    all = stations.list(box)
    if all.size > 8 { continue }
    _ = arrange(box, 1) catch search.NoOrder(:impossible(_)) {
      expect not can_build_some_order(box, all, :plain)
      refused += 1
      continue
    }
  }

  expect refused > 10
}

fn is_buildable(box: Gearbox, found: Arrangement) -> Bool {
  building.can_build(box, building.ways_to_nest(box), found.stations, found.drum_style)
}

test "order lines are kept, and refused only if no order and no nesting can keep them" {
  set_time_limit(120s)
  var kept = 0, refused = 0
  for seed in 0..1500 {
    plain = if seed % 2 == 0 { samples.coaxial_text(seed) } else { samples.crowded_text(seed) }
    box = parse.read(samples.with_orders(plain, seed))
    all = stations.list(parse.read(plain))
    if all.size > 7 or box.orders.is_empty() { continue }
    found = arrange(box, 1) catch _ {
      expect not can_build_some_order(box, all, :breakable)
      refused += 1
      continue
    }

    expect is_buildable(box, found)
    kept += 1
  }

  expect kept > 50 and refused > 50
}

test "with no set or brake, a drum is broken just when nothing else can keep the order" {
  set_time_limit(120s)
  var whole = 0, broken = 0, refused = 0
  for seed in 0..200 {
    box = parse.read(samples.clutched_text(seed))
    all = stations.list(box)
    if all.size > 8 { continue }
    found = arrange(box, 1) catch search.NoOrder(:impossible(_)) {
      expect not can_build_some_order(box, all, :breakable)
      refused += 1
      continue
    }

    expect is_buildable(box, found) and found.stations.size == all.size
    expect all.all(station => found.stations.has(station))
    expect (found.drum_style is :plain) == can_build_some_order(box, all, :plain)
    if found.drum_style is :plain { whole += 1 } else { broken += 1 }
  }

  expect whole > 20 and broken > 3 and refused > 3
}

fn crossings_in(text: Str) -> Int {
  box = parse.read(text)
  order = arrange(box, 1).stations
  crossings.count(box, order, counting(order.size)).total()
}

test "a truck's range and a Simpson need no crossing, and an eight-speed just one" {
  set_time_limit(120s)
  expect crossings_in(samples.truck) == 0 and crossings_in(samples.simpson) == 0
  expect crossings_in(samples.eight) == 1
}

test "a dual clutch's drum is broken once for an order with odd gears on both sides of the even" {
  set_time_limit(120s)
  expect crossings_in(samples.dual_clutch + "order G1 G2 G3") == 1
  expect crossings_in(samples.dual_clutch + "order G2 G1 G3") == 0
}

test "a small gearbox with sets has a crossing only if every order has one" {
  set_time_limit(120s)
  var clear = 0, crossed = 0
  for seed in 0..300 {
    text = samples.planetary_text(seed)
    box = parse.read(text)
    all = stations.list(box)
    if all.size > 9 { continue }
    if crossings_in(text) == 0 {
      clear += 1
      continue
    }

    // The input's flange can always come first.
    empty = Nesting.new(box, all, :direct, :breakable)
    for rest in permutations(all.size - 1) {
      order: List<Size> = [0] + rest.map(index => Size(index + 1))
      expect empty.spans_for(box, all, order) is none
        or crossings.count(box, all, order).total() > 0
    }

    crossed += 1
  }

  expect clear > 20 and crossed > 0
}
