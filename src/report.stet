// Says in words what each speed does.
import unicode
import ./drive
import ./flow { Conflict, Verdict }
import ./gearbox { Gearbox, Speed }
import ./linkage

pub fn clutch_names(box: Gearbox, speed: Speed) -> Text {
  if speed.clutches.is_empty() { return "none" }
  speed.clutches.map(clutch => box.clutches[clutch].name).join(" + ")
}

// As in "527/147 (3.585 : 1)", "LOCKED", "held" or "neutral".
pub fn headline(verdict: Verdict) -> Text {
  match verdict {
    :drives(ratio) => "{ratio.fraction()} ({ratio.decimal()} : 1)"
    :neutral => "neutral"
    :locked(_) | :stalled => "LOCKED"
    :held => "held"
  }
}

pub fn explanation(box: Gearbox, verdict: Verdict) -> Text {
  match verdict {
    :drives(ratio) if ratio.is_negative() => "the output turns against the input"
    :drives(_) => "the output turns with the input"
    :neutral => "the output isn't driven"
    :locked(conflict) => describe_conflict(box, conflict)
    :stalled => "the input can't turn"
    :held => "the output is held still"
  }
}

fn describe_conflict(box: Gearbox, conflict: Conflict) -> Text {
  part = linkage.part_name(box, conflict.part)
  driver = linkage.part_name(box, conflict.driver)
  speeds = "{conflict.first.fraction()} and {conflict.second.fraction()}"
  "{part} would make both {speeds} turns for each turn of {driver}"
}

pub const no_speeds = "No combination of clutches connects the input to the output."

pub fn ratio_table(box: Gearbox, speeds: [Speed]) -> Text {
  if speeds.is_empty() { return "{no_speeds}\n" }
  var rows: List<List<Text>> = [["speed", "clutches", "ratio", "result"]]
  for speed in speeds {
    verdict = drive.trace(box, speed.clutches).verdict
    rows.push([speed.name, clutch_names(box, speed), headline(verdict), explanation(box, verdict)])
  }

  unicode.format_table(rows, [])
}
