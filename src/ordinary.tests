import random
import ./model
import ./parse
import ./samples

fn summary(text: Str, clutches: Str) -> Text {
  box = parse.read(text)
  match follow_links(box, samples.engage(box, clutches)).verdict {
    :drives(ratio) => ratio.fraction()
    :neutral => "neutral"
    :stalled | :held => panic("only sets and brakes do that")
    :locked(conflict) => {
      part = linkage.part_name(box, conflict.part)
      driver = linkage.part_name(box, conflict.driver)
      "{part}: {conflict.first.fraction()} and {conflict.second.fraction()} of {driver}"
    }
  }
}

fn meshes_on_route(text: Str, clutches: Str) -> Text {
  box = parse.read(text)
  route = follow_links(box, samples.engage(box, clutches)).route
  var names = List<Text>()
  for index, mesh in box.meshes {
    if route.has(:mesh(index)) {
      names.push("{box.gears[mesh.a].name}-{box.gears[mesh.b].name}")
    }
  }

  names.join(" ")
}

test "the five-speed's ratios, worked out by hand" {
  expect summary(samples.five_speed, "C1") == "527/147"  // 31/21 * 34/14
  expect summary(samples.five_speed, "C4") == "1"
  expect summary(samples.five_speed, "C5") == "620/777"  // 31/21 * 20/37
  expect summary(samples.five_speed, "CR") == "-310/91"  // 31/21 * 30/13, and one more mesh
  expect summary(samples.five_speed, "") == "neutral"
}

test "two gears at once lock the output" {
  expect summary(samples.five_speed, "C1 C4") == "main: 147/527 and 1 of input"
}

test "the route leaves out the gears that only idle" {
  expect meshes_on_route(samples.five_speed, "CR") == "head-drive LR-IR IR-MR"
  expect meshes_on_route(samples.five_speed, "C4") == ""
}

test "routes that agree share the power" {
  expect summary(samples.twin_countershaft, "C2") == "25/12"
  expect meshes_on_route(samples.twin_countershaft, "C2") == "UH-head head-LH U2-M2 M2-L2"
}

test "a jam behind an open clutch is still locked" {
  text = samples.five_speed.replace("input input", "shaft engine with input\ninput engine")
  expect summary(text, "C1 C4") == "lay: -17/7 and -21/31 of main"
}

test "three loose gears in a ring jam with no shaft involved" {
  text = """
    shaft a
    shaft b
    shaft c
    input a
    output b
    gear p 10 loose on a
    gear q 10 loose on b
    gear r 10 loose on c
    mesh p q r p
    """
  expect summary(text, "") == "q: -1 and 1 of p"
}

test "agrees with the equations of motion" {
  var rng = random.new(1), counts = [0, 0, 0]
  for seed in 0..1500 {
    box = parse.read(samples.random_text(seed))
    var engaged = List<Size>()
    for clutch in 0..box.clutches.size {
      if rng.chance(0.6) { engaged.push(clutch) }
    }

    known = model.with_engaged(box, engaged)
    flow = follow_links(box, engaged)
    on_route = model.of_joints(box, flow.route)
    expect (flow.verdict is :locked(_)) == model.is_jammed(box, known)
    expect flow.route.all(joint => joint is not :clutch(_) or engaged.any(c => joint == :clutch(c)))
    match flow.verdict {
      :drives(ratio) => {
        expect model.force(box, known, model.turns_as(box.input, ratio, box.output))
        expect model.force(box, on_route, model.turns_as(box.input, ratio, box.output))
        expect_no_dead_ends(box, on_route)
        counts[0] += 1
      }
      :neutral => {
        expect not model.is_connected(box, known) and flow.route.is_empty()
        counts[1] += 1
      }
      :locked(conflict) => {
        for speed in [conflict.first, conflict.second] {
          expect model.force(box, on_route, model.turns_as(conflict.part, speed, conflict.driver))
        }

        expect model.force(box, on_route, [(conflict.part, 1)])
        counts[2] += 1
      }
      :stalled | :held => panic("only sets and brakes do that")
    }

    if flow.verdict is :locked(_) { continue }
    for part, turns in flow.turns {
      if turns is some(speed) {
        expect model.force(box, known, model.turns_as(part, speed, box.input))
      } else {
        expect not model.force(box, known + [model.equation(box, [(box.input, 1)])], [(part, 1)])
      }
    }
  }

  expect counts.all(count => count > 200)
}

// Power that enters a part has to leave it, unless that's the input or the output.
fn expect_no_dead_ends(box: Gearbox, route: model.Equations) {
  for part in 0..box.shafts.size + box.gears.size {
    expect part == box.input or part == box.output or route.count(row => row[part] != 0) != 1
  }
}
