import ./parse
import ./samples

fn columns_of(text: Str) -> Columns {
  box = parse.read(text)
  place(box, arrange.arrange(box, 1))
}

test "each train has a column to itself" {
  columns = columns_of(samples.five_speed)
  xs = columns.gears.map(gear => gear.x)
  expect xs.group_by(x => x).values().map(column => column.size) == [2, 2, 2, 2, 2, 3]
  expect xs[0] == xs[1] and xs[10] == xs[12]
  expect xs.all(a => xs.all(b => a == b or (a - b).abs() > 2 * gear_half_width))
}

test "a dual clutch's drums nest, and the solid shaft sticks out of both ends of the hollow one" {
  columns = columns_of(samples.dual_clutch)
  [engine, odd, even] = columns.shafts[..3].map(shaft => shaft.tube) else panic("three shafts")
  expect engine.left == columns.input_x and engine.right < odd.left
  expect odd.left < even.left and even.right < odd.right
  expect engine.radius == 0 and odd.radius == 0 and even.radius > 0

  [inner, outer] = columns.drums.map(drum => drum.tube) else panic("two drums")
  expect outer.left < inner.left and inner.right == odd.left and outer.right == even.left
  expect even.radius < inner.radius < outer.radius
}

test "neighboring clutches face each other" {
  gears = columns_of(samples.twin_countershaft).gears
  (first, second) = if gears[3].x < gears[6].x {
    (gears[3], gears[6])
  } else {
    (gears[6], gears[3])
  }

  expect first.side == :right and second.side == :left
}

test "a spare shaft stands between the flanges" {
  text = """
    shaft engine
    shaft main with engine
    shaft spare with engine
    input engine
    output main
    clutch direct engine main
    """
  columns = columns_of(text)
  spare = columns.shafts[2].tube
  expect columns.input_x < spare.left and spare.right < columns.output_x
}
