// These tests run the real main on a simulated machine.
import server/scenarios { CommandResult, read_file, run_command }
import ./samples

fn with_tool(scene: fn()) {
  files = [("two", samples.two_speed), ("five", samples.five_speed), ("dual", samples.dual_clutch)]
  scenarios.run(main, autostart: false, files: files.map(x => (x.0, x.1.bytes)), scene)
}

fn refusal(exit_code: u8, message: Str) -> CommandResult {
  CommandResult { exit_code, stderr: "gearbox: {message}\n" }
}

const five_speed_table = """
  speed  clutches  ratio                 result
  1      C1        527/147 (3.585 : 1)   the output turns with the input
  2      C2        899/441 (2.039 : 1)   the output turns with the input
  3      C3        775/567 (1.367 : 1)   the output turns with the input
  4      C4        1 (1.000 : 1)         the output turns with the input
  5      C5        620/777 (0.798 : 1)   the output turns with the input
  R      CR        -310/91 (-3.407 : 1)  the output turns against the input
  N      none      neutral               the output isn't driven
  1+2    C1 + C2   LOCKED                main would make both 147/527 and 441/899 turns for each turn of input

  """

const two_speed_table = """
  speed  clutches  ratio            result
  1      low       7/2 (3.500 : 1)  the output turns with the input
  2      direct    1 (1.000 : 1)    the output turns with the input

  """

const two_speed_trial = """
  speed  clutches      ratio   result
  trial  low + direct  LOCKED  main would make both 2/7 and 1 turns for each turn of engine

  """

test "the table is printed or saved, from a file or standard input" with scenarios {
  with_tool(() => {
    expect run_command("five -t") == CommandResult { stdout: five_speed_table }
    expect run_command("--table", input: samples.five_speed).stdout == five_speed_table
    expect run_command("five -t -o saved") == CommandResult {}
    expect read_file("saved") == five_speed_table
  })
}

test "the README's example has the tables that it shows" with scenarios {
  with_tool(() => {
    expect run_command("--table", input: samples.two_speed)
      == CommandResult { stdout: two_speed_table }
    expect run_command("two -t -e low -e direct") == CommandResult { stdout: two_speed_trial }
  })
}

test "speeds can be picked, and a combination tried" with scenarios {
  with_tool(() => {
    expect run_command("dual -t -s R -e K1 -e S1 -e S2").stdout == """
      speed  clutches      ratio                    result
      R      K2 + SR       -1587/143 (-11.098 : 1)  the output turns against the input
      trial  K1 + S1 + S2  1656/119 (13.916 : 1)    the output turns with the input

      """
  })
}

test "with as many speeds each way, those through the idler are reverse" with scenarios {
  with_tool(() => {
    expect run_command("--table", input: samples.marine).stdout == """
      speed  clutches  ratio              result
      1      ahead     -5/2 (-2.500 : 1)  the output turns against the input
      R      astern    20/9 (2.222 : 1)   the output turns with the input

      """
    expect run_command("--table -s R", input: samples.marine).stdout == """
      speed  clutches  ratio             result
      R      astern    20/9 (2.222 : 1)  the output turns with the input

      """
    expect run_command("--table", input: samples.tractor).stdout == """
      speed  clutches       ratio                 result
      1      fwd + s1 + lo  -42/5 (-8.400 : 1)    the output turns against the input
      2      fwd + s2 + lo  -144/35 (-4.114 : 1)  the output turns against the input
      3      fwd + s1 + hi  -14/5 (-2.800 : 1)    the output turns against the input
      4      fwd + s2 + hi  -48/35 (-1.371 : 1)   the output turns against the input
      R1     rev + s1 + lo  189/22 (8.591 : 1)    the output turns with the input
      R2     rev + s2 + lo  324/77 (4.208 : 1)    the output turns with the input
      R3     rev + s1 + hi  63/22 (2.864 : 1)     the output turns with the input
      R4     rev + s2 + hi  108/77 (1.403 : 1)    the output turns with the input

      """

    picture = run_command("", input: samples.marine).stdout
    expect picture.contains(">Speed 1: ratio -5/2 (-2.500 : 1)</text>")
    expect picture.contains(">Speed R: ratio 20/9 (2.222 : 1)</text>")
  })
}

test "a large step-up has three significant digits, in the table and on the sheet" with scenarios {
  with_tool(() => {
    fast = """
      shaft drum
      shaft mid
      shaft fan
      input drum
      output fan
      gear great 400 on drum
      gear pinion 8 on mid
      mesh great pinion
      gear a 576 loose on mid
      gear p 8 on fan
      mesh a p
      gear b 320 loose on mid
      gear q 8 on fan
      mesh b q
      gear c 319 loose on mid
      gear r 8 on fan
      mesh c r
      gear d 5000 loose on drum
      gear s 1 on fan
      mesh d s
      clutch A a
      clutch B b
      clutch C c
      clutch D d
      speed top A
      speed edge B
      speed under C
      speed back D
      """
    expect run_command("--table", input: fast).stdout == """
      speed  clutches  ratio                    result
      top    A         1/3600 (0.000278 : 1)    the output turns with the input
      edge   B         1/2000 (0.000500 : 1)    the output turns with the input
      under  C         4/7975 (0.001 : 1)       the output turns with the input
      back   D         -1/5000 (-0.000200 : 1)  the output turns against the input

      """

    picture = run_command("", input: fast).stdout
    expect picture.contains(">Speed top: ratio 1/3600 (0.000278 : 1)</text>")
    expect picture.contains(">Speed back: ratio -1/5000 (-0.000200 : 1)</text>")
  })
}

test "the speeds of gearboxes with sets are found" with scenarios {
  with_tool(() => {
    expect run_command("--table", input: samples.truck).stdout == """
      speed  clutches   ratio                  result
      1      c1 + low   144/11 (13.091 : 1)    the output turns with the input
      2      c2 + low   576/77 (7.481 : 1)     the output turns with the input
      3      c3 + low   48/11 (4.364 : 1)      the output turns with the input
      4      c1 + high  3 (3.000 : 1)          the output turns with the input
      5      c2 + high  12/7 (1.714 : 1)       the output turns with the input
      6      c3 + high  1 (1.000 : 1)          the output turns with the input
      R1     cR + low   -136/11 (-12.364 : 1)  the output turns against the input
      R2     cR + high  -17/6 (-2.833 : 1)     the output turns against the input

      """
    expect run_command("--table", input: samples.simpson).stdout == """
      speed  clutches          ratio                result
      1      forward + low     59/24 (2.458 : 1)    the output turns with the input
      2      forward + band    35/24 (1.458 : 1)    the output turns with the input
      3      forward + direct  1 (1.000 : 1)        the output turns with the input
      R      direct + low      -24/11 (-2.182 : 1)  the output turns against the input

      """
    expect run_command("--table", input: samples.eight).stdout == """
      speed  clutches   ratio                   result
      1      A + B + C  108/23 (4.696 : 1)      the output turns with the input
      2      A + B + E  72/23 (3.130 : 1)       the output turns with the input
      3      B + C + E  162/77 (2.104 : 1)      the output turns with the input
      4      B + D + E  5/3 (1.667 : 1)         the output turns with the input
      5      B + C + D  8826/6871 (1.285 : 1)   the output turns with the input
      6      C + D + E  1 (1.000 : 1)           the output turns with the input
      7      A + C + D  120/143 (0.839 : 1)     the output turns with the input
      8      A + D + E  2/3 (0.667 : 1)         the output turns with the input
      R      A + B + D  -1744/529 (-3.297 : 1)  the output turns against the input

      """
    expect run_command("--table", input: samples.shuttle).stdout == """
      speed  clutches  ratio              result
      1      ahead     -5/2 (-2.500 : 1)  the output turns against the input
      R      astern    4 (4.000 : 1)      the output turns with the input

      """
    expect run_command("--table -s 1 -s R -e even", input: samples.split).stdout == """
      speed  clutches  ratio            result
      1      slow      6 (6.000 : 1)    the output turns with the input
      R      fast      -6 (-6.000 : 1)  the output turns against the input
      trial  even      held             the output is held still

      """
  })
}

test "listed speeds may hold the output, or stop the input" with scenarios {
  with_tool(() => {
    listed = samples.simpson + """
      speed 2 band forward
      speed N forward
      speed hill band low
      speed tie forward direct band
      speed stall forward band low
      speed P
      """
    expect run_command("--table", input: listed).stdout == """
      speed  clutches                 ratio              result
      2      band + forward           35/24 (1.458 : 1)  the output turns with the input
      N      forward                  neutral            the output isn't driven
      hill   band + low               held               the output is held still
      tie    forward + direct + band  LOCKED             the input can't turn
      stall  forward + band + low     LOCKED             the input can't turn
      P      none                     neutral            the output isn't driven

      """
    expect run_command("--table", input: samples.shuttle.replace("arm with in", "arm"))
      == refusal(1, "line 8: a set's three shafts must share an axis")
  })
}

test "a brake with no set holds the output, or stops the input" with scenarios {
  with_tool(() => {
    parked = samples.two_speed + "brake park main\nspeed 1 low\nspeed P park\nspeed stall low park"
    expected = """
      speed  clutches    ratio            result
      1      low         7/2 (3.500 : 1)  the output turns with the input
      P      park        held             the output is held still
      stall  low + park  LOCKED           the input can't turn

      """
    expect run_command("--table", input: parked) == CommandResult { stdout: expected }
  })
}

test "a gear that meshes with two on one axis still has its table" with scenarios {
  with_tool(() => {
    wide = """
      shaft in
      shaft out with in
      shaft lay
      input in
      output out
      gear a 20 on in
      gear wide 30 on lay
      gear b 25 on out
      mesh a wide b

      """
    expected = """
      speed  clutches  ratio            result
      1      none      5/4 (1.250 : 1)  the output turns with the input

      """
    expect run_command("--table", input: wide) == CommandResult { stdout: expected }
  })
}

test "each refusal has its message and exit code" with scenarios {
  with_tool(() => {
    expect run_command("", input: "shaft a\nshaft a")
      == refusal(1, "line 2: there's already a shaft named a")
    expect run_command("", input: "") == refusal(1, "a line is missing: input SHAFT")
    expect run_command("x") == refusal(2, "\"x\": no such file or folder")
    expect run_command("five -s 9") == refusal(2, "there's no speed named 9")
    expect run_command("five -e K1") == refusal(2, "there's no clutch named K1")
    expect run_command("dual --max-speeds 6")
      == refusal(2, "there are more than 6 speeds: list some, or raise --max-speeds")
    expect run_command("two --table --max-speeds 1")
      == refusal(2, "there are more than 1 speeds: list some, or raise --max-speeds")
    expect run_command("five -o five")
      == refusal(2, "--out would overwrite the gearbox's description")
    expect run_command("five -o nowhere/saved").exit_code == 3
  })
}

test "a transaxle with an order has its table, and its sheet is saved" with scenarios {
  with_tool(() => {
    expect run_command("--table", input: samples.transaxle).stdout == """
      speed  clutches  ratio                  result
      1      S1        2622/187 (14.021 : 1)  the output turns with the input
      2      S2        920/119 (7.731 : 1)    the output turns with the input
      3      S3        2622/493 (5.318 : 1)   the output turns with the input
      4      S4        736/187 (3.936 : 1)    the output turns with the input
      5      S5        2139/646 (3.311 : 1)   the output turns with the input
      R      SR        -897/68 (-13.191 : 1)  the output turns against the input

      """
    expect run_command("-o saved", input: samples.transaxle) == CommandResult {}
    expect read_file("saved")?.count("diagram") == 7
  })
}

test "a mistake in an order has its line and its reason, also with --table" with scenarios {
  with_tool(() => {
    options = each("", "--table")
    for (lines, message) in [
      ("order b2", "line 17: an order needs at least two gears"),
      ("order b2 C1", "line 17: no gear named C1 is listed above"),
      ("order b3 b1 b3", "line 17: b3 is named twice"),
      (
        "order b1 b2\norder b2 b3\norder b3 b1",
        "line 19: the order lines above put b3 to the right of b1",
      ),
    ] {
      expect run_command(options, input: samples.three_speed + lines) == refusal(1, message)
    }
  })
}

test "an order that no sheet can show is refused, but leaves the table as it was" with scenarios {
  with_tool(() => {
    line_up = "since gears that mesh line up"
    hides = "however these shafts are nested, one hides a gear or a clutch of another"
    for (plain, lines, message) in [
      (samples.three_speed, "order a1 a2 b1", "line 17: a1 can't be to the left of b1, {line_up}"),
      (
        samples.three_speed,
        "order a1 a2\norder b2 b1",
        "line 18: b2 can't be to the left of b1, {line_up}",
      ),
      (
        samples.dual_clutch,
        "order G1 G2 G3 G4",
        "with the gears in the order given, {hides}: engine, odd, even",
      ),
      (samples.unbuildable[..], "\norder ac ad", "{hides}: p, a, b, q, c, d"),
    ] {
      expect run_command("-o saved", input: plain + lines) == refusal(1, message)
      expect read_file("saved") is none
      expect run_command("-t", input: plain + lines) == run_command("-t", input: plain)
    }
  })
}

const boxed_in_output = """
  shaft in
  shaft core
  shaft out around core
  input in
  output out
  gear A 30 on core
  gear B 40 on out
  gear C 50 on core
  order A B C

  """

test "an order that only a flange's place rules out is blamed on that flange" with scenarios {
  with_tool(() => {
    given = "with the gears in the order given"
    between = "would have to stand between the parts on its axis"
    expect run_command("", input: boxed_in_output)
      == refusal(1, "{given}, OUT on shaft out {between}")
    expect run_command("", input: samples.five_speed + "order M1 head M2")
      == refusal(1, "{given}, IN on shaft input {between}")
    expect run_command("-o saved", input: boxed_in_output.replace("output out", "output core"))
      == CommandResult {}
  })
}

test "a refusal names both flanges if both would have to move, or if either would do"
    with scenarios {
  with_tool(() => {
    sleeves = "shaft p0\nshaft p1 around p0\nshaft q0\nshaft q1 around q0\ninput p1\noutput q1\n"
    both = """
      gear a0 20 on p0
      gear b0 30 on q0
      mesh a0 b0
      gear a1 20 on p1
      gear b1 30 on q1
      mesh a1 b1
      gear a2 20 on p0
      gear b2 30 on q0
      mesh a2 b2
      order a0 a1 a2
      """
    either = """
      gear a0 20 on p0
      gear b0 30 on q1
      mesh a0 b0
      gear a1 20 on p0
      gear b1 30 on q0
      mesh a1 b1
      gear a2 20 on p1
      gear b2 30 on q0
      mesh a2 b2
      order a0 a1
      """
    input = "with the gears in the order given, IN on shaft p1"
    between = "would have to stand between the parts on its axis"
    expect run_command("", input: sleeves + both)
      == refusal(1, "{input} {between}, and so would OUT on shaft q1")
    expect run_command("", input: sleeves + either)
      == refusal(1, "{input} {between}, or else OUT on shaft q1 would")
  })
}

test "order lines never change the table" {
  for seed in 0..400 {
    text = if seed % 4 == 0 { samples.planetary_text(seed) } else { samples.random_text(seed) }
    (plain, ordered) = (parse.read(text), parse.read(samples.with_orders(text, seed)))
    expect report.ratio_table(ordered, speeds.find(ordered, 1000))
      == report.ratio_table(plain, speeds.find(plain, 1000))
  }
}

test "a description isn't overwritten, whether it's named or on standard input" with scenarios {
  with_tool(() => {
    expect run_command("two -o two")
      == refusal(2, "--out would overwrite the gearbox's description")
    expect read_file("two") == samples.two_speed
    expect run_command("-o five", input: samples.five_speed)
      == refusal(2, "--out would overwrite the gearbox's description")
    expect read_file("five") == samples.five_speed
  })
}

test "the picture has every part, with names escaped" with scenarios {
  with_tool(() => {
    picture = run_command("", input: samples.five_speed.replace("head", "<b>&")).stdout
    expect picture.starts_with("<svg ") and picture.ends_with("</svg>\n")
    expect picture.contains(">&lt;b&gt;&amp;</text>") and not picture.contains("<b>")
    for name in ["lay", "IR", "C4", "CR"] { expect picture.contains("<title>{name}</title>") }
  })
}

test "a title keeps its #, though on another line that begins a comment" with scenarios {
  with_tool(() => {
    text = """
      title Box #2
      shaft in #engine
      shaft out
      input in
      output out
      gear a 20 on in
      gear b 40 on out
      mesh a b
      """
    expect run_command("-o saved", input: text) == CommandResult {}
    expect read_file("saved")?.count(">Box #2</text>") == 1
  })
}

test "a gearbox that can't be arranged is refused, but its ratios can still be listed"
    with scenarios {
  with_tool(() => {
    expect run_command("", input: samples.unbuildable) == refusal(
      1,
      "however these shafts are nested, one hides a gear or a clutch of another: p, a, b, q, c, d",
    )
    expect run_command("", input: samples.five_speed + "mesh M1 L2") == refusal(
      1,
      "L1 and L2 are on one axis, so they can't both line up with the gears that join them",
    )
    expect run_command("-t", input: samples.unbuildable)
      == CommandResult { stdout: "No combination of clutches connects the input to the output.\n" }
  })
}

test "the sheet has the plain diagram and a copy for each speed" with scenarios {
  with_tool(() => {
    picture = run_command("five").stdout
    expect picture.count("diagram") == 9
    for heading in ["Arrangement", "Speed R: ratio -310/91 (-3.407 : 1)", "Speed 1+2: LOCKED"] {
      expect picture.contains(">{heading}</text>")
    }

    expect run_command("five").stdout == picture
    expect run_command("five -s 2").stdout.count("diagram") == 2
  })
}

test "an automatic's sheet has its sets and brakes in every copy" with scenarios {
  set_time_limit(120s)
  with_tool(() => {
    expect run_command("-s 2 -e band -e low -o saved", input: samples.simpson) == CommandResult {}
    picture = read_file("saved") else panic("it was saved")
    for title in ["front sun", "front ring", "rear carrier", "rear"] {
      expect picture.count("<title>{title}</title>") == 3
    }

    expect picture.count("brake held") == 3 and picture.count("housing plain") == 6
    expect picture.contains(">Speed trial: held</text>")
    expect picture.contains(">the output is held still</text>")
  })
}

test "the key explains every symbol" with scenarios {
  with_tool(() => {
    picture = run_command("five -s 1").stdout
    for text in [
      "bearing",
      "clutch drum",
      "sun",
      "planet on its carrier",
      "ring on its drum",
      "brake at the housing",
      "brake engaged",
      "crosses without touching",
      "held still",
    ] {
      expect picture.count(">{text}</text>") == 1
    }
  })
}

test "a mesh that can't touch is drawn with a dashed tie" with scenarios {
  with_tool(() => {
    ring = """
      shaft a
      shaft b
      shaft c
      input a
      output c
      gear p 20 on a
      gear q 20 on b
      gear r 20 on c
      mesh p q r p
      """
    expect run_command("", input: ring).stdout.count("tie plain") == 1
    expect run_command("dual").stdout.count("tie plain") == 0
  })
}

test "a damaged description is refused or answered, and never panics" (position: u16, byte: u8?) {
  var bytes = copy samples.dual_clutch.bytes
  at = Int(position) % bytes.size
  if byte is some(new) { bytes[at] = new } else { bytes.truncate(at) }
  box = parse.read(bytes.utf8_lossy()) catch _ { return }
  expect not report.ratio_table(box, speeds.find(box, 1000)).is_empty()
}
