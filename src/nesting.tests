import random
import ./building
import ./indexes { counting }
import ./parse
import ./samples

// Each letter of `order` picks a station by its place in the list, where a is the first. The answer
// has each shaft's span, and what it surrounds.
fn nest(text: Str, order: Str, fit: Fit = :direct) -> Text {
  box = parse.read(text)
  indexes: List<Size> = order.bytes.map(letter => Size(letter - 'a'))
  all = stations.list(box)
  spans = Nesting.new(box, all, fit, :plain).spans_for(box, all, indexes) else return "impossible"
  var parts = List<Text>()
  for shaft, span in spans {
    around = if span.core is some(core) { " around {box.shafts[core].name}" } else { "" }
    parts.push("{box.shafts[shaft].name} {span.first}-{span.last}{around}")
  }

  parts.join(", ")
}

// The stations are the input, a gear on p, two on q, and the output.
fn pair(relation: Str, output: Str) -> Text {
  """
    shaft p
    shaft q {relation} p
    input p
    output {output}
    gear p1 9 on p
    gear q1 9 on q
    gear q2 9 on q
    """
}

test "shafts that share an axis stand end to end, or nest, as the order demands" {
  expect nest(pair("with", "q"), "abcde") == "p 0-1, q 2-4"
  expect nest(pair("with", "p"), "abcde") == "p 0-4, q 2-3 around p"
  expect nest(pair("around", "q"), "abcde") == "p 0-4, q 2-4 around p"
}

test "a hollow shaft can't bury a gear" {
  expect nest(pair("with", "p"), "acbde") == "impossible"
  expect nest(pair("around", "p"), "acbde") == "impossible"
}

test "the input and the output are outside the gears" {
  expect nest(pair("with", "p"), "bacde") == "impossible"
  expect nest(pair("with", "p"), "abecd") == "impossible"
  expect nest(pair("with", "q"), "aecdb") == "p 0-4, q 1-3 around p"
}

test "drums nest, but don't cross or hold a gear" {
  // b and c are the feet of K1, d and e those of K2, f is on even, and g is on odd.
  text = """
    shaft engine
    shaft odd with engine
    shaft even around odd
    input engine
    output odd
    clutch K1 engine odd
    clutch K2 engine even
    gear two 9 on even
    gear one 9 on odd
    """
  expect nest(text, "adbcefgh") == "engine 0-2, odd 3-7, even 4-5 around odd"
  expect nest(text, "abdcefgh") == "impossible"
  expect nest(text, "adbcfegh") == "impossible"
}

test "with a stacked fit, a shaft may come between a sleeve and its core" {
  // b is on the core, c and d are on the middle shaft, and e is on the sleeve.
  text = """
    shaft core
    shaft middle with core
    shaft sleeve around core
    shaft apart
    input apart
    output apart
    gear b 9 on core
    gear c 9 on middle
    gear d 9 on middle
    gear e 9 on sleeve
    """
  expect nest(text, each("abcedf", "acedbf")) == "impossible"
  expect nest(text, "abcedf", :stacked)
    == "core 1-4, middle 2-4 around core, sleeve 3-3 around middle, apart 0-5"
  expect nest(text, "acedbf", :stacked)
    == "core 1-4, middle 1-3 around core, sleeve 2-2 around middle, apart 0-5"
}

test "with a stacked fit, just the orders that the model can build are accepted" {
  set_time_limit(120s)
  var rng = random.new(1), counts = [0, 0]
  for seed in 0..300 {
    box = parse.read(samples.coaxial_text(seed))
    all = stations.list(box)
    ways = building.ways_to_nest(box)
    var order = counting(all.size)
    for _ in 0..100 {
      rng.shuffle(edit order[1..])
      can_build = building.can_build(box, ways, order.map(index => all[index]), :plain)
      expect (Nesting.new(box, all, :stacked, :plain).spans_for(box, all, order) is not none)
        == can_build
      counts[if can_build { 1 } else { 0 }] += 1
    }
  }

  expect counts.all(count => count > 3000)
}

test "two gears on one axis can't be in one train" {
  box = parse.read(samples.five_speed + "mesh M1 L2")
  expect stations.list(box) fails stations.Crowded { first: 2, second: 4 }
}
