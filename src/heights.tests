import ./parse
import ./samples

fn heights_of(box: Gearbox) -> Heights {
  arrangement = arrange.arrange(box, 1)
  choose(box, arrangement, columns.place(box, arrangement), 1_000_000)
}

fn distance(box: Gearbox, heights: Heights, mesh: Mesh) -> Int {
  (heights.axes[box.axis_of_gear(mesh.a)] - heights.axes[box.axis_of_gear(mesh.b)]).abs()
}

fn open_meshes(text: Str) -> Int {
  box = parse.read(text)
  heights = heights_of(box)
  box.meshes.count(
    mesh => heights.radii[mesh.a] + heights.radii[mesh.b] != distance(box, heights, mesh)
  )
}

test "in the examples every mesh touches" {
  expect open_meshes(each(samples.five_speed, samples.dual_clutch, samples.twin_countershaft)) == 0
}

test "radii follow the tooth counts where nothing prevents it" {
  box = parse.read(each(samples.five_speed, samples.twin_countershaft))
  heights = heights_of(box)
  for mesh in box.meshes {
    (a, b) = (box.gears[mesh.a].teeth, box.gears[mesh.b].teeth)
    expect (heights.radii[mesh.a] - distance(box, heights, mesh) * a / (a + b)).abs() <= 3
  }
}

const three_shafts = "shaft a\nshaft b\nshaft c\ninput a\noutput c\n"

test "of three gears in a ring, only one pair is left open" {
  expect open_meshes(three_shafts + "gear p 20 on a\ngear q 20 on b\ngear r 20 on c\nmesh p q r p")
    == 1
}

test "extreme tooth counts still make a picture of a sensible size" {
  text = three_shafts + "gear p 1 on a\ngear q 9223372036854775807 on b\ngear r 3 on c\nmesh p q r"
  expect open_meshes(text) == 0 and heights_of(parse.read(text)).height < 600
}

test "rows that are side by side don't push each other apart" {
  expect heights_of(parse.read(samples.dual_clutch)).height < 700
}

test "a rim is moved off a drum's line, with its mate's if there's room for that" {
  mate = Wheel {
    gear: 1,
    row: 1,
    teeth: 20.0,
    least: 12,
    neighbors: [],
    can_touch_previous: true,
    drums: [],
  }

  wheels = [Wheel { ..mate, gear: 0, row: 0, drums: [58] }, mate]
  roomy = Run { wheels, offsets: [0, 100], low: 12, high: 88 }
  expect [53, 54, 58, 59, 63].map(first => roomy.radii_off_drums(first))
    == [[53, 47], [53, 47], [53, 47], [63, 37], [63, 37]]
  expect Run { ..roomy, low: 56 }.radii_off_drums(56) == [63, 37]
  expect Run { ..roomy, low: 56, high: 60 }.radii_off_drums(57) == [53, 43]
}
