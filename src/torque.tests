import random
import ./drive
import ./indexes { counting }
import ./joints
import ./model
import ./parse
import ./samples

// The sets, clutches and meshes on the route.
fn loaded(text: Str, clutches: Str) -> Text {
  box = parse.read(text)
  drive.trace(box, samples.engage(box, clutches)).route
    .filter_map(joint => match joint {
      :set(set) => some(copy box.sets[set].name)
      :clutch(clutch) => some(copy box.clutches[clutch].name)
      :mesh(mesh) =>
        some("{box.gears[box.meshes[mesh].a].name}-{box.gears[box.meshes[mesh].b].name}")
      :key(_) => none
    })
    .sorted()
    .join(" ")
}

test "a set that only idles carries no power, and nor does a brake" {
  expect loaded(samples.simpson, "forward low") == "forward front rear"
  expect loaded(samples.simpson, "forward band") == "forward front"
  expect loaded(samples.simpson, "forward direct") == "direct forward front"
  expect loaded(samples.simpson, "direct low") == "direct rear"
  expect loaded(samples.simpson, "band low") == ""
}

test "both branches carry power where it splits" {
  expect loaded(samples.split, "slow") == "P a-i i-b l1-d1 slow"
}

test "a set idles if clutches bypass it" {
  expect loaded(samples.truck, "c3 high") == "c3 high range"
  expect loaded(samples.truck + "clutch top in out", "c3 high top") == "top"
}

test "twin sets share the power" {
  twins = samples.truck + "planetary twin sun 11 on main ring 37 on drum carrier on out"
  expect loaded(twins, "c3 low") == "c3 range twin"
}

test "twin countershafts share the power, and gears that are held carry none" {
  text = samples.twin_countershaft.replace("output main", "") + """

    shaft drum with main
    shaft out with main
    shaft stub
    output out
    planetary range sun 22 on main ring 74 on drum carrier on out
    gear big 50 on drum
    gear small 10 on stub
    mesh big small
    brake low stub
    """
  expect loaded(text, "C2 low") == "C2 M2-L2 U2-M2 UH-head head-LH range"
}

test "a clutch carries nothing between two shafts that each pass on their own power" {
  text = """
    shaft in
    shaft a with in
    shaft b with in
    shaft c with in
    shaft d with in
    shaft out with in
    input in
    output out
    planetary split sun 20 on a ring 40 on b carrier on in
    planetary join sun 20 on c ring 40 on d carrier on out
    clutch suns a c
    clutch rings b d
    clutch spare a b
    """
  expect loaded(text, "suns rings spare") == "join rings split suns"
}

test "a route gives the ratio by itself, and has just the joints that it needs if there's no choice" {
  var rng = random.new(1), exact = 0, with_choice = 0
  for seed in 0..6000 {
    box = parse.read(samples.planetary_text(seed))
    engaged = counting(box.clutches.size).filter(_ => rng.chance(0.6))
    flow = drive.trace(box, engaged)
    :drives(ratio) = flow.verdict else continue
    goal = model.turns_as(box.input, ratio, box.output)
    var reactions = model.Equations()
    for part, is_held in flow.held {
      if is_held { reactions.push(model.equation(box, [(part, 1)])) }
    }

    expect model.force(box, model.of_joints(box, flow.route) + reactions, goal)

    all = joints.in_force(box, engaged)
    needed = all.filter(joint => {
      not model.force(box, model.of_joints(box, all.filter(other => other != joint)), goal)
    })

    if not model.force(box, model.of_joints(box, needed), goal) {
      with_choice += 1
      continue
    }

    // A link that's held only takes the reaction.
    moving = needed.filter(joint => {
      joint is :set(_) or not joints.equation_of(box, joint).parts().all(part => flow.held[part])
    })

    expect Set.of(flow.route) == Set.of(moving)
    exact += 1
  }

  expect exact > 500 and with_choice > 50
}

test "what stops the input leaves out an engaged brake that isn't needed" {
  expect loaded(samples.simpson, "forward direct band low") == "band direct"
  expect loaded(samples.simpson, "forward band low") == "band forward front low rear"
}

test "what stops the input is enough to, and has nothing to spare" {
  var rng = random.new(1), stalls = 0
  for seed in 0..4000 {
    box = parse.read(samples.planetary_text(seed))
    engaged = counting(box.clutches.size).filter(_ => rng.chance(0.7))
    flow = drive.trace(box, engaged)
    if flow.verdict is not :stalled { continue }
    expect flow.route.all(joint => joints.in_force(box, engaged).has(joint))
    expect model.force(box, model.of_joints(box, flow.route), [(box.input, 1)])
    for spared in flow.route {
      rest = flow.route.filter(joint => joint != spared)
      expect not model.force(box, model.of_joints(box, rest), [(box.input, 1)])
    }

    stalls += 1
  }

  expect stalls > 500
}
