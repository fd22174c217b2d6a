// The gearbox command: reads a description, chooses the speeds, and prints or saves the result.
import cli
import io
import system
import ./gearbox { Gearbox, Speed }
import ./parse
import ./report
import ./speeds

type Positive = Int where it >= 1, "must be 1 or more"

// Lists the ratio of each speed of a gearbox.
data Options {
  file: cli.File?,
  out: cli.File?,               // save to this file instead of printing
  speed: List<Text>,            // show only this speed (may be repeated)
  engage: List<Text>,           // try a combination with this clutch in it (may be repeated)
  max_speeds: Positive = 1000,  // the most speeds to find, if the file lists none
}

Options is cli.Cli {
  file as "FILE", out as "-o --out FILE", speed as "-s --speed NAME", engage as "-e --engage CLUTCH"
}

table Trouble | exit_code: u8 {
  bad_gearbox | 1
  bad_request | 2
  lost_output | 3
}

type Failure { trouble: Trouble, message: Text }

fn bad_request(message: Str) -> Failure { Failure { trouble: :bad_request, message } }

fn read_gearbox(file: cli.File?) -> Gearbox {
  bytes = io.reader_or_stdin(file?.path()).read_all() catch e { fail bad_request("{e}") }
  text = bytes.utf8() else fail Failure { trouble: :bad_gearbox, message: "the input isn't UTF-8" }
  parse.read(text) catch e {
    place = if e.line is some(line) { "line {line}: " } else { "" }
    fail Failure { trouble: :bad_gearbox, message: "{place}{e.message}" }
  }
}

fn all_speeds(box: Gearbox, limit: Int) -> List<Speed> {
  if not box.speeds.is_empty() { return box.speeds }
  speeds.find(box, limit) catch e {
    fail bad_request("there are more than {e.limit} speeds: list some, or raise --max-speeds")
  }
}

fn chosen_speeds(box: Gearbox, options: Options) -> List<Speed> {
  if options.speed.is_empty() and options.engage.is_empty() {
    return all_speeds(box, options.max_speeds)
  }

  var chosen = List<Speed>()
  if not options.speed.is_empty() {
    known = all_speeds(box, options.max_speeds)
    for name in options.speed {
      speed = known.first_where(each => each.name == name)
        else fail bad_request("there's no speed named {name}")
      chosen.push(speed)
    }
  }

  var clutches = List<Size>()
  for name in options.engage {
    clutch = box.clutches.find_where(each => each.name == name)
      else fail bad_request("there's no clutch named {name}")
    _ = clutches.push_unique(clutch)
  }

  if not clutches.is_empty() { chosen.push(Speed { name: "trial", clutches }) }
  chosen
}

fn run(options: Options) {
  if options.file is some(source) and options.out is some(target) {
    is_same = io.is_same_file(source.path(), target.path()) catch e { fail bad_request("{e}") }
    if is_same {
      fail bad_request("--out would overwrite the gearbox's description")
    }
  }

  box = read_gearbox(options.file)
  text = report.ratio_table(box, chosen_speeds(box, options))
  io.save_or_print(options.out?.path(), add => add(text)) catch e {
    fail Failure { trouble: :lost_output, message: "couldn't write the output: {e}" }
  }
}

fn main() -> u8 {
  options = cli.read<Options>("gearbox") catch e { return cli.report(e) }
  run(options) catch failure {
    return io.report(failure.trouble.exit_code, "gearbox: {system.unquoted_line(failure.message)}")
  }

  0
}
