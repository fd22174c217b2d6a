// The gearbox command: reads a description, chooses the speeds, and prints or saves the result.
import cli
import io
import system
import ./gearbox { Gearbox, Speed }
import ./layout { Layout }
import ./parse
import ./refusals
import ./report
import ./search
import ./sheet
import ./speeds
import ./stations

type Positive = Int where it >= 1, "must be 1 or more"
type Effort = u16 where it >= 1, "must be 1 or more"

// Draws a gearbox as a stick diagram in SVG, with a copy for each speed.
data Options {
  file: cli.File?,
  out: cli.File?,               // save to this file instead of printing
  speed: List<Text>,            // show only this speed
  engage: List<Text>,           // try a combination with this clutch or brake in it
  table: Bool,                  // list the ratios as text instead of drawing
  effort: Effort = 1,           // search this many times as long for an arrangement
  max_speeds: Positive = 1000,  // the most speeds to find, if the file lists none
}

Options is cli.Cli {
  file as "FILE",
  out as "-o --out FILE",
  speed as "-s --speed NAME",
  engage as "-e --engage CLUTCH",
  table as "-t --table"
}

table Trouble | exit_code: u8 {
  bad_gearbox | 1
  bad_request | 2
  lost_output | 3
}

type Failure { trouble: Trouble, message: Text }

fn bad_request(message: Str) -> Failure { Failure { trouble: :bad_request, message } }

fn read_gearbox(description: [u8]) -> Gearbox {
  text = description.utf8()
    else fail Failure { trouble: :bad_gearbox, message: "the input isn't UTF-8" }
  parse.read(text) catch e {
    place = if e.line is some(line) { "line {line}: " } else { "" }
    fail Failure { trouble: :bad_gearbox, message: "{place}{e.message}" }
  }
}

fn all_speeds(box: Gearbox, limit: Int) -> List<Speed> {
  if not box.speeds.is_empty() { return box.speeds }
  speeds.find(box, limit) catch e {
    fail bad_request("there are more than {e.limit} speeds: list some, or raise --max-speeds")
  }
}

fn chosen_speeds(box: Gearbox, options: Options) -> List<Speed> {
  if options.speed.is_empty() and options.engage.is_empty() {
    return all_speeds(box, options.max_speeds)
  }

  var chosen = List<Speed>()
  if not options.speed.is_empty() {
    known = all_speeds(box, options.max_speeds)
    for name in options.speed {
      speed = known.first_where(each => each.name == name)
        else fail bad_request("there's no speed named {name}")
      chosen.push(speed)
    }
  }

  var clutches = List<Size>()
  for name in options.engage {
    clutch = box.clutches.find_where(each => each.name == name)
      else fail bad_request("there's no clutch named {name}")
    _ = clutches.push_unique(clutch)
  }

  if not clutches.is_empty() { chosen.push(Speed { name: "trial", clutches }) }
  chosen
}

fn lay_out(box: Gearbox, effort: Effort) -> Layout {
  layout.lay_out(box, effort) catch e {
    message = match e {
      stations.Crowded(pair) => refusals.of_crowded(box, pair)
      stations.Misordered(pair) => refusals.of_misordered(box, pair)
      search.NoOrder(reason) => refusals.of_no_order(box, reason, effort)
    }

    fail Failure { trouble: :bad_gearbox, message }
  }
}

// A pipe doesn't say which file it comes from, so the description is known by its bytes.
fn holds(path: Path, description: [u8]) -> Bool {
  stat = io.stat(path) else return false
  stat.kind is :file and stat.size == description.size and io.read(path) == description
}

fn lost_output(error: io.Error) -> Failure {
  Failure { trouble: :lost_output, message: "couldn't write the output: {error}" }
}

fn run(options: Options) {
  description = io.reader_or_stdin(options.file?.path()).read_all() catch e {
    fail bad_request("{e}")
  }

  box = read_gearbox(description)
  if options.out is some(out) {
    is_description = holds(out.path(), description) catch e { fail lost_output(e) }
    if is_description {
      fail bad_request("--out would overwrite the gearbox's description")
    }
  }

  chosen = chosen_speeds(box, options)
  text = if options.table {
    report.ratio_table(box, chosen)
  } else {
    sheet.draw(box, lay_out(box, options.effort), chosen)
  }

  io.save_or_print(options.out?.path(), add => add(text)) catch e { fail lost_output(e) }
}

fn main() -> u8 {
  options = cli.read<Options>("gearbox") catch e { return cli.report(e) }
  run(options) catch failure {
    return io.report(failure.trouble.exit_code, "gearbox: {system.unquoted_line(failure.message)}")
  }

  0
}
