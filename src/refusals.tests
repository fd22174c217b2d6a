import ./arrange
import ./building
import ./parse
import ./samples

fn refusal_of(box: Gearbox) -> Text? {
  _ = arrange.arrange(box, 1) catch NoOrder(reason) { return of_no_order(box, reason, 1) }
  none
}

// Whether the model can build it in any order, if the flanges with these purposes may go anywhere.
fn can_build(box: Gearbox, all: [stations.Station], loose: [Purpose]) -> Bool {
  freed = all.map(each => stations.Station {
    ..each,
    purpose: if loose.has(each.purpose) { :bare } else { each.purpose },
  })

  building.can_build_some_order(box, freed, :breakable)
}

test "a refusal names just the flanges whose places rule the order out" {
  set_time_limit(120s)
  between = "would have to stand between the parts on its axis"
  var counts = Map<Text, Int>()
  for seed in 0..1000 {
    box = parse.read(samples.flanged_text(seed))
    all = stations.list(box)
    if all.size > 7 or can_build(box, all, []) { continue }
    input = "IN on shaft {box.shafts[box.input].name}"
    output = "OUT on shaft {box.shafts[box.output].name}"
    is_ruled_out =
      can_build(box, all, [:input, :output]) and can_build(Gearbox { ..box, orders: [] }, all, [])
    (kind, reason) = match (can_build(box, all, [:input]), can_build(box, all, [:output])) {
      _ if not is_ruled_out => ("nesting", "however these shafts are nested")
      (true, false) => ("input", "{input} {between}")
      (false, true) => ("output", "{output} {between}")
      (true, true) => ("either", "{input} {between}, or else {output} would")
      (false, false) => ("both", "{input} {between}, and so would {output}")
    }

    message = refusal_of(box) else panic("the model can't build it")
    expect if is_ruled_out { message.ends_with(reason) } else { message.contains(reason) }
    counts.increment(kind)
  }

  expect counts.size == 5
}

// IN is on the outer sleeve, so the clutch's drum has to reach over the inner sleeve's gears.
const needs_a_broken_drum = """
  shaft core
  shaft inner around core
  shaft outer around inner
  input outer
  output core
  clutch K outer core
  gear i1 20 on inner
  gear i2 20 on inner
  gear o1 20 on outer
  gear o2 20 on outer

  """

test "a gearbox that only an order lets be drawn may have its flange blamed, but not its order" {
  hides = "however these shafts are nested, one hides a gear or a clutch of another"
  between = "would have to stand between the parts on its axis"
  refusals = ["", "order o1 i1", "order i1 o1", "order o1 i1 o2"].map(
    line => refusal_of(parse.read(needs_a_broken_drum + line)) else "drawn"
  )
  expect refusals == [
    "{hides}: core, inner, outer",
    "drawn",
    "with the gears in the order given, IN on shaft outer {between}",
    "{hides}: core, inner, outer",
  ]
}
