const start = """
  shaft a
  shaft b
  shaft tube around a
  input a
  output b
  gear p 10 on a
  gear q 30 loose on b
  gear r 20 on tube
  mesh p q
  clutch K q

  """

test "reads every kind of statement" {
  box = read(
    start + """
      title  A small\tbox  # with a comment
      shaft c with b
      mesh r q
      clutch L c b
      speed low K L
      speed idle
      """
  )

  expect box == Gearbox {
    title: "A small box",
    axis_count: 2,
    shafts: [
      Shaft { name: "a", axis: 0, core: none },
      Shaft { name: "b", axis: 1, core: none },
      Shaft { name: "tube", axis: 0, core: 0 },
      Shaft { name: "c", axis: 1, core: none },
    ],
    gears: [
      Gear { name: "p", teeth: 10, shaft: 0, is_loose: false },
      Gear { name: "q", teeth: 30, shaft: 1, is_loose: true },
      Gear { name: "r", teeth: 20, shaft: 2, is_loose: false },
    ],
    meshes: [Mesh { a: 0, b: 1 }, Mesh { a: 2, b: 1 }],
    clutches: [Clutch { name: "K", grip: :gear(1) }, Clutch { name: "L", grip: :shafts(1, 3) }],
    speeds: [Speed { name: "low", clutches: [0, 1] }, Speed { name: "idle", clutches: [] }],
    input: 0,
    output: 1,
  }
}

test "a title may have a # in it" {
  expect read(start + each("title Box #2", "title Box #2 # draft")).title == "Box #2"
}

test "a control character after a title's # is shown as a stand-in, and gets nothing refused" {
  expect read(start + "title Box #2\u{1}\u{ffff} # \u{2}").title == "Box #2\u{fffd}\u{fffd}"
}

table Piece | text: Str {
  letter    | "a"
  accented  | "é"
  hash      | "#"
  markup    | "<&"
}

fn word_of(pieces: [Piece]) -> Text { pieces.map(piece => piece.text).join("") }

test "a title's words are all kept, up to a # that ends one" (words: List<List<Piece>>) {
  kept = ["A"] + words.map(pieces => word_of(pieces) + "2")
  blank = each(" ", "\t", "  ")
  comment = each("", "#", " #", "# draft", " #\tdraft #3", " #\r\n")
  for from in 0..kept.size {
    box = read(start + " title{blank}{kept[from..].join(blank)}{comment}")
    expect box.title == kept[from..].join(" ")
  }
}

test "on any other line, every # begins a comment" (pieces: List<Piece>) {
  comment = each("#", " #", "#title ") + word_of(pieces)
  expect read(with_set.replace("\n", "{comment}\n")) == read(with_set)
  expect read(start + "shaft title {comment}") == read(start + "shaft title")
}

test "a mesh of three gears is a chain" {
  box = read(start + "shaft c\ngear s 9 on c\nmesh q s r")
  expect box.meshes[1..] == [Mesh { a: 1, b: 3 }, Mesh { a: 3, b: 2 }]
}

test "a file from Windows reads the same" {
  expect read("\u{feff}" + start.replace("\n", "\r\n")) == read(start)
}

const bad_lines: List<(Text, Text)> = [
  ("shaft a", "there's already a shaft named a"),
  ("shaft c around c", "no shaft named c is listed above"),
  ("shaft c inside a", "expected shaft NAME [with SHAFT | around SHAFT]"),
  ("input b", "the input is given twice"),
  ("gear s 0 on a", "0 isn't a tooth count, which is a whole number from 1 up"),
  ("gear s 2.5 on a", "2.5 isn't a tooth count, which is a whole number from 1 up"),
  ("mesh p", "expected mesh GEAR GEAR..."),
  ("mesh p r", "p and r are on one axis, so they can't mesh"),
  ("mesh q p", "q and p already mesh"),
  ("clutch L p", "p isn't loose, so a clutch has nothing to lock"),
  ("clutch L q", "clutch K already locks the same parts"),
  ("clutch L a b", "a clutch can only join two different shafts that share an axis"),
  ("clutch L a a", "a clutch can only join two different shafts that share an axis"),
  ("speed 1 L", "no clutch named L is listed above"),
  ("speed 1 K K", "K is named twice"),
  ("order", "an order needs at least two gears"),
  ("order p # q", "an order needs at least two gears"),
  ("order p K", "no gear named K is listed above"),
  ("order p s\ngear s 9 on a", "no gear named s is listed above"),
  ("order p r p", "p is named twice"),
  ("title # 2", "expected title TEXT"),
  ("title#2", "expected title TEXT"),
  ("title Box\u{1} #2", "the line has a control character"),
  ("shaft c\u{1}", "the line has a control character"),
  ("shaft c\u{ffff}", "the line has a control character"),
  (
    "cog s",
    "a line can't begin with cog, only with one of: title, shaft, input, output, gear, mesh, planetary, clutch, brake, speed, order",
  ),
]

test "a mistake is reported with its line" {
  (line, message) = bad_lines[each(0..bad_lines.size)]
  _ = read(start + line) catch e {
    expect e == Mistake { line: 11, message }
    return
  }

  expect false
}

const with_set: Text = start + """
  shaft arm with a
  planetary P sun 30 on a ring 60 on tube carrier on arm
  brake B tube

  """

test "reads a set, and a brake that goes wherever a clutch does" {
  box = read(with_set + "speed low B K")
  expect box.sets
    == [Planetary { name: "P", sun_teeth: 30, ring_teeth: 60, sun: 0, ring: 2, carrier: 3 }]
  expect box.clutches[1] == Clutch { name: "B", grip: :brake(2) }
  expect box.speeds == [Speed { name: "low", clutches: [1, 0] }]
  expect read(start).is_ordinary() and not read(start + "brake B a").is_ordinary()
}

test "a mistake in a set or a brake is reported with its line" {
  same_shaft = "a set's sun, ring and carrier must be on three different shafts"
  other_axis = "a set's three shafts must share an axis"
  small_ring = "a set's ring must have more teeth than its sun"
  (line, message) = each(
    ("planetary Q sun 30 on a ring 60 on a carrier on arm", same_shaft),
    ("planetary Q sun 30 on a ring 60 on arm carrier on arm", same_shaft),
    ("planetary Q sun 30 on a ring 60 on arm carrier on a", same_shaft),
    ("planetary Q sun 30 on b ring 60 on tube carrier on arm", other_axis),
    ("planetary Q sun 30 on a ring 60 on b carrier on arm", other_axis),
    ("planetary Q sun 30 on a ring 60 on tube carrier on b", other_axis),
    ("planetary Q sun 30 on a ring 30 on tube carrier on arm", small_ring),
    ("planetary Q sun 31 on a ring 30 on tube carrier on arm", small_ring),
    (
      "planetary Q sun 0 on a ring 30 on tube carrier on arm",
      "0 isn't a tooth count, which is a whole number from 1 up",
    ),
    ("planetary Q sun 9 on a ring 30 on tube carrier on c", "no shaft named c is listed above"),
    (
      "planetary P sun 9 on a ring 30 on tube carrier on arm",
      "there's already a planetary set named P",
    ),
    (
      "planetary Q sun 9 on a ring 30 on tube",
      "expected planetary NAME sun TEETH on SHAFT ring TEETH on SHAFT carrier on SHAFT",
    ),
    ("brake C tube", "brake B already holds that shaft"),
    ("brake K a", "there's already a clutch named K"),
    ("clutch B a arm", "there's already a brake named B"),
    ("brake C q", "no shaft named q is listed above"),
    ("brake C", "expected brake NAME SHAFT"),
  )
  _ = read(with_set + line) catch e {
    expect e == Mistake { line: 14, message }
    return
  }

  expect false
}

test "reads order lines, which may repeat each other" {
  expect read(start + "order r q\n\norder r p q").orders
    == [GearOrder { line: 11, gears: [2, 1] }, GearOrder { line: 13, gears: [2, 0, 1] }]
}

test "the input and the output are required" {
  expect read("") fails Mistake { line: none, message: "a line is missing: input SHAFT" }
  expect read("shaft a\ninput a") fails Mistake {
    line: none,
    message: "a line is missing: output SHAFT",
  }
}
