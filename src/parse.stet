// Reads a gearbox's description, which has one statement on each line. README.md gives the format.
import ./gearbox { Clutch, Gear, GearOrder, Gearbox, Grip, Mesh, Planetary, Shaft, Speed, Teeth }
import ./precedence { Precedence }

// The line is none if the mistake is something that the whole file lacks.
pub data Mistake { line: Int?, message: Text }

type BadLine { message: Text }

table Statement | form: Str {
  title         | "title TEXT"
  shaft         | "shaft NAME [with SHAFT | around SHAFT]"
  input         | "input SHAFT"
  output        | "output SHAFT"
  gear          | "gear NAME TEETH [loose] on SHAFT"
  mesh          | "mesh GEAR GEAR..."
  planetary     | "planetary NAME sun TEETH on SHAFT ring TEETH on SHAFT carrier on SHAFT"
  clutch        | "clutch NAME GEAR, or clutch NAME SHAFT SHAFT"
  brake         | "brake NAME SHAFT"
  speed         | "speed NAME [CLUTCH...]"
  order         | "order GEAR GEAR..."
}

// The names of one kind of thing, numbered in the order of their declarations.
type Names { kind: Text, numbers: Map<Text, Size> = Map() }

fn Names.declare(edit self, name: Str) {
  if @numbers.has(name) {
    fail BadLine { message: "there's already a {@kind} named {name}" }
  }

  @numbers[name] = @numbers.size
}

fn Names.find(self, name: Str) -> Size {
  @numbers.get(name) else fail BadLine { message: "no {@kind} named {name} is listed above" }
}

type Reader {
  box: Gearbox = Gearbox {},
  shafts: Names = Names { kind: "shaft" },
  gears: Names = Names { kind: "gear" },
  sets: Names = Names { kind: "planetary set" },
  clutches: Names = Names { kind: "clutch" },
  speeds: Names = Names { kind: "speed" },
  given: Set<Statement> = Set(),
  ordered: Precedence = Precedence.new(),
}

pub fn read(text: Str) -> Gearbox {
  var reader = Reader {}
  for index, line in text.trim_prefix("\u{feff}").lines() {
    number = index + 1
    reader.read_line(line, number) catch e { fail Mistake { line: number, message: e.message } }
  }

  for needed in [Statement.input, Statement.output] {
    if not reader.given.has(needed) {
      fail Mistake { line: none, message: "a line is missing: {needed.form}" }
    }
  }

  reader.box
}

// An SVG file can't hold these, even escaped.
fn is_unprintable(c: Char) -> Bool {
  (c.is_unsafe_to_print() and c != '\t') or Int(c) is 0xfffe | 0xffff
}

// In a title's text, a # begins a comment only if a blank or the line's end follows it.
fn without_comment(line: Str) -> Str {
  (content, _) = line.cut('#')
  is_in_title = content.words().first() == "title" and content.trim_start() != "title"
  if not is_in_title { return content }
  for at, byte in line.bytes {
    if byte == '#' and (at + 1 == line.size or line[at + 1].is_space()) { return line[..at] }
  }

  line
}

fn printable(text: Str) -> Text {
  var shown = ""
  for c in text.chars {
    shown.push_char(if is_unprintable(c) { '\u{fffd}' } else { c })
  }

  shown
}

fn Reader.read_line(edit self, line: Str, number: Int) {
  // Nothing after a # gets a gearbox refused, even where it's part of the title.
  if line.cut('#').0.chars.any(is_unprintable) {
    fail BadLine { message: "the line has a control character" }
  }

  words = without_comment(line).words().list()
  first = words.first() else return
  statement = Statement.from_name(first) else {
    known = Statement.all.map(each => each.name).join(", ")
    fail BadLine { message: "a line can't begin with {first}, only with one of: {known}" }
  }

  if not @given.add(statement) and statement is :title | :input | :output {
    fail BadLine { message: "the {statement.name} is given twice" }
  }

  rest = words[1..]
  match (statement, rest) {
    (:title, [_, ..]) => @box.title = printable(rest.join(" "))
    (:shaft, [name]) => @add_shaft(name, none, is_around: false)
    (:shaft, [name, "with", other]) => @add_shaft(name, @shafts.find(other), is_around: false)
    (:shaft, [name, "around", other]) => @add_shaft(name, @shafts.find(other), is_around: true)
    (:input, [shaft]) => @box.input = @shafts.find(shaft)
    (:output, [shaft]) => @box.output = @shafts.find(shaft)
    (:gear, [name, teeth, "on", shaft]) => @add_gear(name, teeth, shaft, is_loose: false)
    (:gear, [name, teeth, "loose", "on", shaft]) => @add_gear(name, teeth, shaft, is_loose: true)
    (:mesh, [_, _, ..]) => for i in 1..rest.size { @add_mesh(rest[i - 1], rest[i]) }
    (:planetary, [name, "sun", s, "on", sun, "ring", r, "on", ring, "carrier", "on", carrier]) =>
      @add_set(Planetary {
        name,
        sun_teeth: read_teeth(s),
        ring_teeth: read_teeth(r),
        sun: @shafts.find(sun),
        ring: @shafts.find(ring),
        carrier: @shafts.find(carrier),
      })
    (:clutch, [name, gear]) => @add_clutch(name, @gear_grip(gear))
    (:clutch, [name, a, b]) => @add_clutch(name, @shaft_grip(a, b))
    (:brake, [name, shaft]) => @add_clutch(name, :brake(@shafts.find(shaft)))
    (:speed, [name, ..]) => @add_speed(name, rest[1..])
    (:order, [_, _, ..]) => @add_order(rest, number)
    (:order, _) => fail BadLine { message: "an order needs at least two gears" }
    else => fail BadLine { message: "expected {statement.form}" }
  }
}

fn Reader.add_shaft(edit self, name: Str, neighbor: Size?, is_around: Bool) {
  @shafts.declare(name)
  if neighbor is some(other) {
    core = if is_around { neighbor } else { none }
    @box.shafts.push(Shaft { name, axis: @box.shafts[other].axis, core })
  } else {
    @box.shafts.push(Shaft { name, axis: @box.axis_count, core: none })
    @box.axis_count += 1
  }
}

fn read_teeth(count: Str) -> Teeth {
  Teeth.of(count.to_int() else 0)
    else fail BadLine { message: "{count} isn't a tooth count, which is a whole number from 1 up" }
}

fn Reader.add_gear(edit self, name: Str, count: Str, shaft: Str, is_loose: Bool) {
  @gears.declare(name)
  teeth = read_teeth(count)
  @box.gears.push(Gear { name, teeth, shaft: @shafts.find(shaft), is_loose })
}

fn Reader.add_mesh(edit self, first: Str, second: Str) {
  a = @gears.find(first)
  b = @gears.find(second)
  if @box.axis_of_gear(a) == @box.axis_of_gear(b) {
    fail BadLine { message: "{first} and {second} are on one axis, so they can't mesh" }
  }

  if @box.meshes.has(Mesh { a, b }) or @box.meshes.has(Mesh { a: b, b: a }) {
    fail BadLine { message: "{first} and {second} already mesh" }
  }

  @box.meshes.push(Mesh { a, b })
}

fn Reader.add_set(edit self, take set: Planetary) {
  @sets.declare(set.name)
  shafts = [set.sun, set.ring, set.carrier]
  if Set.of(shafts).size < 3 {
    fail BadLine { message: "a set's sun, ring and carrier must be on three different shafts" }
  }

  if shafts.any(shaft => @box.shafts[shaft].axis != @box.shafts[set.sun].axis) {
    fail BadLine { message: "a set's three shafts must share an axis" }
  }

  if set.ring_teeth <= set.sun_teeth {
    fail BadLine { message: "a set's ring must have more teeth than its sun" }
  }

  @box.sets.push(set)
}

fn Reader.gear_grip(self, name: Str) -> Grip {
  gear = @gears.find(name)
  if not @box.gears[gear].is_loose {
    fail BadLine { message: "{name} isn't loose, so a clutch has nothing to lock" }
  }

  :gear(gear)
}

fn Reader.shaft_grip(self, first: Str, second: Str) -> Grip {
  a = @shafts.find(first)
  b = @shafts.find(second)
  if a == b or @box.shafts[a].axis != @box.shafts[b].axis {
    fail BadLine { message: "a clutch can only join two different shafts that share an axis" }
  }

  :shafts(min(a, b), max(a, b))
}

fn Reader.add_clutch(edit self, name: Str, grip: Grip) {
  if @clutches.numbers.get(name) is some(taken) and @box.clutches[taken].grip is :brake(_) {
    fail BadLine { message: "there's already a brake named {name}" }
  }

  @clutches.declare(name)
  if @box.clutches.first_where(clutch => clutch.grip == grip) is some(other) {
    if grip is :brake(_) {
      fail BadLine { message: "brake {other.name} already holds that shaft" }
    }

    fail BadLine { message: "clutch {other.name} already locks the same parts" }
  }

  @box.clutches.push(Clutch { name, grip })
}

fn Reader.add_speed(edit self, name: Str, clutch_names: [Str]) {
  @speeds.declare(name)
  var clutches = List<Size>()
  for clutch_name in clutch_names {
    clutch = @clutches.find(clutch_name)
    if clutches.has(clutch) { fail BadLine { message: "{clutch_name} is named twice" } }
    clutches.push(clutch)
  }

  @box.speeds.push(Speed { name, clutches })
}

fn Reader.add_order(edit self, names: [Str], line: Int) {
  var gears = List<Size>()
  for name in names {
    gear = @gears.find(name)
    if gears.has(gear) { fail BadLine { message: "{name} is named twice" } }
    gears.push(gear)
  }

  @ordered.add(gears) catch clash {
    (left, right) = (names[clash.left], names[clash.right])
    fail BadLine { message: "the order lines above put {left} to the right of {right}" }
  }

  @box.orders.push(GearOrder { line, gears })
}
