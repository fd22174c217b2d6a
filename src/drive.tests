import random
import ./indexes { counting }
import ./model
import ./parse
import ./report
import ./samples

fn summary(text: Str, clutches: Str) -> Text {
  box = parse.read(text)
  verdict = trace(box, samples.engage(box, clutches)).verdict
  if verdict is :drives(ratio) { ratio.fraction() } else { report.explanation(box, verdict) }
}

test "two branches that cancel hold the output" {
  expect summary(samples.split, "even") == "the output is held still"
}

test "an ordinary jam is explained as before, even if a brake stops the input too" {
  expect summary(samples.truck + "brake stop in", "c1 c3 stop")
    == "lay would make both -2/3 and -2 turns for each turn of in"
}

test "a brake needs no set" {
  box = samples.marine + "\nbrake park prop"
  expect summary(box, "park") == "the output is held still"
  expect summary(box, "park ahead") == "the input can't turn"
  expect summary(box, "ahead") == "-5/2"
}

test "the largest tooth counts add up exactly" {
  huge = samples.truck.replace("ring 74", "ring 9223372036854775807")
  expect summary(huge, "c3 low") == "9223372036854775829/22"
}

test "agrees with the equations of motion" {
  var rng = random.new(1), counts = Map<model.Answer, Int>()
  for seed in 0..3000 {
    box = parse.read(samples.planetary_text(seed))
    engaged = counting(box.clutches.size).filter(_ => rng.chance(0.6))
    known = model.with_engaged(box, engaged)
    flow = trace(box, engaged)
    answer = model.answer(box, engaged)
    counts.increment(answer)
    match flow.verdict {
      :locked(_) => expect answer == :jam
      :stalled => expect answer == :stall
      :held => expect answer == :held
      :neutral => expect answer == :neutral
      :drives(ratio) => expect answer == :ratio
        and model.force(box, known, model.turns_as(box.input, ratio, box.output))
    }

    input_held = known + [model.equation(box, [(box.input, 1)])]
    for part, turns in flow.turns {
      expect flow.held[part] == model.force(box, known, [(part, 1)])
      if answer is :jam | :stall or flow.held[part] {
        expect turns is none
      } else if turns is some(speed) {
        expect model.force(box, known, model.turns_as(part, speed, box.input))
      } else {
        expect not model.force(box, input_held, [(part, 1)])
      }
    }
  }

  expect model.Answer.all.all(answer => counts[answer] > 50)
}
