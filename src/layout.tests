import random
import ./flanges
import ./indexes { counting }
import ./nesting { Nesting }
import ./parse
import ./samples
import ./search
import ./stations

// `lay_out` panics if its layout isn't sound.
test "every random gearbox that can be built gets a sound layout" {
  set_time_limit(120s)
  var built = 0
  for seed in 0..300 {
    text = if seed % 3 == 0 { samples.crowded_text(seed) } else { samples.random_text(seed) }
    _ = lay_out(parse.read(text), 1) catch search.NoOrder(:impossible(_)) { continue }
    built += 1
  }

  expect built > 200
}

// Returns none if the order can't be built.
fn laid_out(
  box: Gearbox,
  all: [stations.Station],
  order: [Size],
  drum_style: drums.DrumStyle,
) -> Layout? {
  empty = Nesting.new(box, all, :stacked, drum_style)
  spans = try empty.spans_for(box, all, order)
  rows = counting(box.axis_count)
  arrangement = arrange.Arrangement { rows, stations: order.map(i => all[i]), spans, drum_style }

  layout = measure(box, arrangement, 100)
  expect is_sound(box, layout) == (flanges.count_strays(box, all, order, spans) == 0)
  layout
}

test "any order of stacked sleeves that's accepted gets a sound layout, once strays are tucked in" {
  set_time_limit(120s)
  has_spares = each(false, true)
  var rng = random.new(1), built = 0, mended = 0
  for seed in 0..3000 {
    box = parse.read(if has_spares { samples.spare_text(seed) } else { samples.coaxial_text(seed) })
    all = stations.list(box)
    var order = counting(all.size)
    rng.shuffle(edit order[if has_spares { 0 } else { 1 }..])
    layout = laid_out(box, all, order, :plain) else continue
    tucked = flanges.tuck_in(box, all, order)
    expect tucked.sorted() == order.sorted()
    expect laid_out(box, all, tucked, :plain) is some(tucked_layout)
      and is_sound(box, tucked_layout)
    built += 1
    if not is_sound(box, layout) { mended += 1 }
  }

  expect built > 500
  if has_spares { expect mended > 500 }
}

table Victim  | text: Str {
  dual_clutch | samples.dual_clutch
  simpson     | samples.simpson
}

table Damage                    | victim: Victim {
  mesh_out_of_line              | :dual_clutch
  meshing_gears_overlap         | :dual_clutch
  trains_share_a_column         | :dual_clutch
  sleeve_buries_a_gear          | :dual_clutch
  sleeve_overhangs_its_core     | :dual_clutch
  sleeve_is_solid               | :dual_clutch
  solid_shafts_overlap          | :dual_clutch
  shaft_has_negative_radius     | :dual_clutch
  gear_cuts_a_shaft             | :dual_clutch
  gear_off_its_shaft            | :dual_clutch
  drum_is_missing               | :dual_clutch
  drum_misses_its_shaft         | :dual_clutch
  second_drum_misses_its_shaft  | :dual_clutch
  input_off_its_shaft           | :dual_clutch
  member_is_missing             | :simpson
  brake_is_missing              | :simpson
  plate_is_missing              | :simpson
  lower_half_is_missing         | :simpson
  ring_is_on_the_carriers_shaft | :simpson
  brake_is_on_another_shaft     | :simpson
  carrier_floats                | :simpson
  ring_comes_apart              | :simpson
  carrier_misses_the_planets    | :simpson
  drum_runs_into_another        | :simpson
  planet_misses_the_ring        | :simpson
}

fn damaged(take layout: Layout, damage: Damage) -> Layout {
  edit along = layout.along
  match damage {
    // The shafts begin engine, odd, even, upper, lower, idler. The gears begin D1, G1, D2, G2, D3.
    :mesh_out_of_line => along.gears[0].x += 1
    :meshing_gears_overlap => layout.across.radii[0] += 1
    :trains_share_a_column => for gear in [0, 1] { along.gears[gear].x = along.gears[4].x + 1 }
    :sleeve_buries_a_gear => along.shafts[2].tube.right = along.shafts[1].tube.right - 1
    :sleeve_overhangs_its_core => along.shafts[2].tube.left = along.shafts[1].tube.left
    :sleeve_is_solid => along.shafts[2].tube.radius = 0
    :solid_shafts_overlap => along.shafts[0].tube.right = along.shafts[1].tube.left
    :shaft_has_negative_radius => along.shafts[5].tube.radius = -6
    :gear_cuts_a_shaft => along.shafts[5].tube = Tube { left: 0, right: along.width, radius: 0 }
    :gear_off_its_shaft => along.shafts[5].tube.right = along.shafts[5].tube.left
    :drum_is_missing => _ = along.drums.pop()
    :drum_misses_its_shaft => along.drums[0].tube.right += 50
    :second_drum_misses_its_shaft => along.drums.push(columns.Drum {
      ..along.drums[0],
      tube: Tube { left: -9, right: -5, radius: 24 },
    })
    :input_off_its_shaft => along.input_x -= 1

    // The upper limbs begin with each set's sun, ring and carrier, and then come the brakes.
    :member_is_missing => _ = along.limbs.remove(4)
    :brake_is_missing => _ = along.limbs.remove(6)
    :plate_is_missing => along.limbs.retain(each => each.role != :plate(1))
    :lower_half_is_missing => _ = along.limbs.pop()
    :ring_is_on_the_carriers_shaft =>
      along.limbs[1].role = replace(edit along.limbs[2].role, :ring(0))
    :brake_is_on_another_shaft =>
      along.limbs[6].role = replace(edit along.limbs[7].role, along.limbs[6].role)
    :carrier_floats => along.limbs[2].lines[0].from.radius += 1
    :ring_comes_apart => along.limbs[1].lines[0].to.radius -= 1
    :carrier_misses_the_planets =>
      along.limbs[2].lines[along.limbs[2].lines.size - 1].to.x = along.limbs[2].lines[0].to.x
    :drum_runs_into_another => {
      drum = along.drums.first_where(each => each.clutch == 0) else panic("it has a drum")
      edit bell = along.limbs.first_where(each => each.role == :bell(0)) else panic("it has a bell")
      bell.lines[1].to.x = drum.tube.right + 200
    }
    :planet_misses_the_ring => along.sets[0].planet_radius += 1
  }

  layout
}

test "the check catches each kind of damage" {
  set_time_limit(120s)
  victim = each(Victim.all)
  box = parse.read(victim.text)
  sound = lay_out(box, 1)
  expect is_sound(box, sound)
  missed =
    Damage.all.filter(damage => damage.victim == victim and is_sound(box, damaged(sound, damage)))
  expect missed == []
}

test "gears that aren't in the order given are caught" {
  layout = lay_out(parse.read(samples.three_speed + "order a3 b1 a2"), 1)
  (lines, is_kept) = each(
    ("order b3 a1 b2\norder a3 a2", true),
    ("order a3 a2 a1", false),
    ("order a3 a1\norder a2 a1", false),
    ("order a1 b1", false),
    ("order b1 a1", false),
  )
  expect is_sound(parse.read(samples.three_speed + lines), layout) == is_kept
}

test "a shaft that's wholly beyond a flange is caught, whichever way that faces" {
  box = parse.read(
    "shaft a\nshaft b\nshaft p with a\nshaft q with b\ninput a\noutput b\ngear g 9 on b"
  )
  var layout = lay_out(box, 1)
  edit along = layout.along
  along.input_x = 0
  along.output_x = 0
  (gear_x, p_left, q_left, is_kept) = each(
    (-50, -5, -5, true),
    (-50, -30, -5, false),
    (-50, 20, -30, true),
    (-50, 20, 20, false),
    (50, 20, 20, true),
    (50, 20, -30, false),
  )
  along.gears[0].x = gear_x
  along.shafts[2].tube = Tube { left: p_left, right: p_left + 10, radius: 0 }
  along.shafts[3].tube = Tube { left: q_left, right: q_left + 10, radius: 0 }
  expect flanges_are_outermost(box, layout) == is_kept
}

test "gears that touch without meshing are caught" {
  sticks = [Stick { x: 0, y: 0, radius: 20 }, Stick { x: 16, y: 50, radius: 30 }]
  expect not only_meshes_touch([], sticks)
  expect only_meshes_touch([], [sticks[0], Stick { ..sticks[1], x: 17 }])
  expect only_meshes_touch([], [sticks[0], Stick { ..sticks[1], radius: 29 }])
}

test "a short sleeve that buries only the middle of a collar is caught" {
  box = parse.read("shaft a\nshaft b around a\ninput a\noutput a\ngear g 20 loose on a\nclutch C g")
  var layout = lay_out(box, 1)
  gear = layout.along.gears[0]
  middle = gear.x + gear.side.sign * (gear_half_width + columns.collar_width / 2)
  layout.along.shafts[1].tube.left = middle - 2
  layout.along.shafts[1].tube.right = middle + 2
  expect not is_sound(box, layout)
}

test "every random gearbox with sets gets a sound layout" {
  set_time_limit(120s)
  for seed in 0..15 {
    box = parse.read(samples.planetary_text(seed))
    expect lay_out(box, 1).along.limbs.size >= 3 * box.sets.size
  }
}

test "any order that's accepted gets a sound layout with broken drums, with sets or without" {
  set_time_limit(120s)
  (has_sets, least_built) = each((true, 1490), (false, 500))
  var rng = random.new(1), built = 0
  for seed in 0..1500 {
    box = parse.read(
      if has_sets { samples.planetary_text(seed) } else { samples.clutched_text(seed) }
    )
    all = stations.list(box)
    empty = Nesting.new(box, all, :stacked, :breakable)
    var order = search.buildable_order(box, all, empty, 1_000_000) catch _ { continue }

    // A random walk reaches orders with any number of crossings.
    for _ in 0..100 {
      var next = copy order
      next.insert(rng.below(order.size), next.remove(rng.below(order.size)))
      if empty.spans_for(box, all, next) is not none { order = next }
    }

    expect laid_out(box, all, order, :breakable) is not none
    built += 1
  }

  expect built > least_built
}

test "with no set or brake, a gear may only pass a drum where that's broken for an order" {
  set_time_limit(120s)
  box = parse.read(samples.dual_clutch + "order G1 G2 G3")
  var layout = lay_out(box, 1)
  expect not is_sound(Gearbox { ..box, orders: [] }, layout)

  edit bell = layout.along.limbs.first_where(limb => limb.role == :bell(1) and limb.half is :lower)
    else panic("K2 has one")
  bell.lines = [
    bell.lines[0],
    Line { from: bell.lines[0].to, to: bell.lines[bell.lines.size - 1].to },
  ]
  expect not is_sound(box, layout)

  layout.along.limbs.clear()
  expect not is_sound(box, layout)

  layout.along.drum_style = :plain
  expect not is_sound(box, layout)
}
