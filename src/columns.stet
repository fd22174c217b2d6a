// Gives everything its place along the gearbox's length, in pixels.
//
// Each gear train has a column to itself, from the top of the picture to the bottom, so gears in
// different trains can't touch, whatever their sizes.
import unicode
import ./arrange { Arrangement }
import ./drums { DrumStyle }
import ./gearbox { Gearbox, Planetary }
import ./lanes { Lane }
import ./limbs { Limb }
import ./stations { Station }

pub const gear_half_width = 8
pub const collar_width = 22  // The room beside a loose gear for its clutch.
pub const label_room = 22    // How far a label reaches from the surface that it's beside.
pub const lane_offset = 11   // From a gear to the first lane for dashed ties.
const label_offset = 14      // From a gear to its labels, which leaves room for that lane.
const bearing_room = 16
const gap = 6
pub const set_label_offset = 11
pub const housing_half_width = 14

// Labels are in a monospaced font of 11 pixels.
pub fn label_width(text: Str) -> Int { 7 * unicode.display_width(text) }

// The input and the output have a word above them, and their shaft's name below.
pub fn terminal_half_width(box: Gearbox, shaft: Size) -> Int {
  max(18, label_width(box.shafts[shaft].name) / 2)
}

pub fn set_label_reach(set: Planetary) -> Int {
  set_label_offset + max(label_width(set.name), label_width("{set.ring_teeth}"))
}

pub fn brake_half_width(box: Gearbox, clutch: Size) -> Int {
  max(housing_half_width, label_width(box.clutches[clutch].name) / 2)
}

// A stretch of an axis. The radius is 0 for a solid shaft.
pub data Tube { left: Int, right: Int, radius: Int }

pub fn Tube.reaches_into(self, left: Int, right: Int) -> Bool { @left <= right and left <= @right }

pub data ShaftPlace {
  tube: Tube,
  name_x: Int? = none,  // Where its name begins, unless it's named at the input or the output.
  bearings: List<Int> = [],
}

pub table Side | sign: Int {
  left         | -1
  right        | 1
}

// A gear's clutch is on `side`, if it has one, and its label is on the other.
pub data GearPlace {
  x: Int,
  side: Side,
  margin: Int = 0,  // The room on each side of its column for further lanes.
}

pub fn GearPlace.label_x(self, sign: Int) -> Int { @x + sign * (label_offset + @margin) }

// A clutch between two shafts, which has a foot on each at its ends.
pub data Drum { clutch: Size, tube: Tube, left_shaft: Size, right_shaft: Size }

// A planetary set's column, and the feet of its ring and its carrier. The carrier leaves the
// planets on `side`, and the labels are on the other.
pub data SetPlace {
  side: Side,
  x: Int = 0,
  ring_x: Int = 0,
  carrier_x: Int = 0,
  sun_radius: Int = 0,
  planet_radius: Int = 0,
}

pub fn SetPlace.pin_radius(self) -> Int { @sun_radius + @planet_radius }

pub fn SetPlace.ring_radius(self) -> Int { @sun_radius + 2 * @planet_radius }

// A brake's disc, which has its pads at this radius.
pub data BrakePlace { clutch: Size, shaft: Size, x: Int, radius: Int = 0 }

pub data Columns {
  shafts: List<ShaftPlace>,
  gears: List<GearPlace>,
  lanes: List<Lane?>,  // For each mesh.
  drum_style: DrumStyle,
  drums: List<Drum> = [],
  sets: List<SetPlace> = [],
  brakes: List<BrakePlace> = [],
  limbs: List<Limb> = [],  // Only with breakable drums.
  input_x: Int = 0,
  output_x: Int = 0,
  width: Int = 0,
}

type Placer {
  columns: Columns,
  collars: List<Size?>,  // Each gear's clutch.
  free_from: List<Int>,  // For each axis.
  last_column: Int = 0,  // Where the latest train's column ends.
  open_drums: List<Drum> = [],
  named: Set<Size>,
}

pub fn place(box: Gearbox, arrangement: Arrangement) -> Columns {
  var collars: List<Size?> = box.gears.map(_ => none)
  for index, clutch in box.clutches {
    if clutch.grip is :gear(gear) { collars[gear] = index }
  }

  drum_style = arrangement.drum_style
  shafts = List.filled_by(box.shafts.size, shaft => ShaftPlace {
    tube: Tube {
      left: 0,
      right: 0,
      radius: drum_style.sleeve_step * cores(arrangement, shaft).size,
    },
  })

  var gears = facing_pairs(box, arrangement, collars)
  ties = lanes.assign(box, arrangement)
  for gear, margin in ties.margins { gears[gear].margin = margin }

  var placer = Placer {
    columns: Columns {
      shafts,
      gears,
      lanes: ties.lanes,
      drum_style,
      sets: facing_carriers(box, arrangement),
    },
    collars,
    free_from: List.filled(box.axis_count, 0),
    named: Set.of([box.input, box.output]),
  }

  for position, station in arrangement.stations { placer.add(box, arrangement, position, station) }
  limbs.join(box, edit placer.columns)
  placer.columns
}

// The shafts inside this one, from the nearest to the solid one.
fn cores(arrangement: Arrangement, shaft: Size) -> List<Size> {
  var found = List<Size>(), at = shaft
  while arrangement.spans[at].core is some(core) {
    found.push(core)
    at = core
  }

  found
}

// The clutches of two neighboring gears on a shaft face each other, like a synchronizer's halves.
fn facing_pairs(box: Gearbox, arrangement: Arrangement, collars: [Size?]) -> List<GearPlace> {
  var places = box.gears.map(_ => GearPlace { x: 0, side: :left })
  var unpaired = Map<Size, Size>()
  for station in arrangement.stations {
    :train(gears) = station.purpose else continue
    for gear in gears {
      previous = unpaired.swap_remove(box.gears[gear].shaft)
      if collars[gear] is none { continue }
      if previous is some(other) {
        places[other].side = :right
      } else {
        unpaired[box.gears[gear].shaft] = gear
      }
    }
  }

  places
}

fn facing_carriers(box: Gearbox, arrangement: Arrangement) -> List<SetPlace> {
  List.filled_by(box.sets.size, set => {
    first = arrangement.stations.first_where(
      each => each.purpose == :set(set) or each.purpose == :carrier(set)
    )
    SetPlace { side: if first?.purpose == :set(set) { :right } else { :left } }
  })
}

// The room that a station takes on one of its shafts, to the left and the right of its center.
fn Placer.room(self, box: Gearbox, station: Station, at: Int) -> (Int, Int) {
  match station.purpose {
    :train(gears) => {
      gear = box.gears[gears[at]]
      label = label_offset + max(label_width(gear.name), label_width("{gear.teeth}"))
      collar = if @collars[gears[at]] is some(clutch) {
        max(gear_half_width + collar_width, label_offset + label_width(box.clutches[clutch].name))
      } else {
        gear_half_width
      }

      own = @columns.gears[gears[at]]
      (left, right) = if own.side is :left { (collar, label) } else { (label, collar) }
      (own.margin + left, own.margin + right)
    }
    :foot(clutch) if @open_drums.any(drum => drum.clutch == clutch) => (gap, gap)
    :foot(clutch) => (0, label_width(box.clutches[clutch].name))
    :input | :output => {
      half = terminal_half_width(box, station.shafts[at])
      (half, half)
    }
    :set(set) => {
      (arm, label) = (limbs.carrier_offset, set_label_reach(box.sets[set]))
      if @columns.sets[set].side is :left { (arm, label) } else { (label, arm) }
    }
    :brake(clutch) => (brake_half_width(box, clutch), brake_half_width(box, clutch))
    :ring(_) | :carrier(_) | :bare => (0, 0)
  }
}

fn Placer.half_column(self, train: [Size]) -> Int {
  gear_half_width + @columns.gears[train[0]].margin
}

fn Placer.add(edit self, box: Gearbox, arrangement: Arrangement, position: Int, station: Station) {
  // Each shaft's surroundings are laid out around 0 first, to see how far left they reach.
  var x = if station.purpose is :train(gears) { @columns.width + @half_column(gears) } else { 0 }
  plans = List.filled_by(station.shafts.size, at => @plan(box, arrangement, position, station, at))
  for at, shaft in station.shafts {
    x = max(x, max(@free_from[box.shafts[shaft].axis], @last_column) + plans[at].left.reach)
  }

  spacing = @columns.drum_style.spacing
  for at, shaft in station.shafts {
    plan = plans[at]
    if plan.name_offset is some(offset) {
      @columns.shafts[shaft].name_x = x - offset
      _ = @named.add(shaft)
    }

    for end in plan.left.ends { @columns.shafts[end.shaft].end_at(:left, x, end) }
    for end in plan.right.ends { @columns.shafts[end.shaft].end_at(:right, x, end) }
    @free_from[box.shafts[shaft].axis] = x + plan.right.reach + spacing
    @columns.width = max(@columns.width, x + plan.right.reach + spacing)
  }

  match station.purpose {
    :train(gears) => {
      for gear in gears { @columns.gears[gear].x = x }
      @last_column = x + @half_column(gears) + spacing
    }
    :foot(clutch) => @add_foot(clutch, station.shafts[0], x)
    :input => @columns.input_x = x
    :output => @columns.output_x = x
    :set(set) => @columns.sets[set].x = x
    :ring(set) => @columns.sets[set].ring_x = x
    :carrier(set) => @columns.sets[set].carrier_x = x
    :brake(clutch) => @columns.brakes.push(BrakePlace { clutch, shaft: station.shafts[0], x })
    :bare => {}
  }
}

type ShaftEnd { shaft: Size, offset: Int, has_bearing: Bool }
type Flank { reach: Int, ends: List<ShaftEnd> }
type Plan { left: Flank, right: Flank, name_offset: Int? }

fn Placer.plan(
  self,
  box: Gearbox,
  arrangement: Arrangement,
  position: Int,
  station: Station,
  at: Int,
) -> Plan {
  shaft = station.shafts[at]
  (left, right) = @room(box, station, at)
  layers = [shaft] + cores(arrangement, shaft)
  beginning = layers.filter(s => arrangement.spans[s].first == position)
  ending = layers.filter(s => arrangement.spans[s].last == position)
  flush = if station.purpose is :train(_) | :bare { none } else { some(shaft) }
  var plan = Plan {
    left: @flank(left, beginning, flush),
    right: @flank(right, ending, flush),
    name_offset: none,
  }

  if station.purpose is :foot(_) or @named.has(shaft) { return plan }

  // A shaft that would end flush is named on the side where it goes on, to keep it short.
  name_room = label_width(box.shafts[shaft].name) + gap
  if flush is not none and not ending.has(shaft) {
    plan.name_offset = -right - gap
    plan.right = @flank(right + name_room - gap, ending, flush)
  } else {
    plan.name_offset = left + name_room
    plan.left = @flank(left + name_room, beginning, none)
  }

  plan
}

// Staggers the shafts that end on one side of a station, so that each core sticks out of its
// sleeve. The `flush` one stops at the station's center, where it has a flange or a clutch.
fn Placer.flank(self, room: Int, ending: [Size], flush: Size?) -> Flank {
  var flank = Flank { reach: room, ends: [] }
  for shaft in ending {
    if shaft == flush {
      flank.ends.push(ShaftEnd { shaft, offset: 0, has_bearing: false })
      continue
    }

    has_bearing = @columns.shafts[shaft].tube.radius == 0
    flank.reach += if has_bearing { bearing_room } else { gap }
    flank.ends.push(ShaftEnd { shaft, offset: flank.reach, has_bearing })
  }

  flank
}

fn ShaftPlace.end_at(edit self, side: Side, x: Int, end: ShaftEnd) {
  edit edge = if side is :left { @tube.left } else { @tube.right }
  edge = x + side.sign * end.offset
  if end.has_bearing {
    @bearings.push(x + side.sign * (end.offset - bearing_room / 2))
  }
}

// A drum gets its radius from `limbs.join`, once all that it has to clear has a place.
fn Placer.add_foot(edit self, clutch: Size, shaft: Size, x: Int) {
  open = @open_drums.find_where(drum => drum.clutch == clutch) else {
    tube = Tube { left: x, right: x, radius: 0 }
    @open_drums.push(Drum { clutch, tube, left_shaft: shaft, right_shaft: shaft })
    return
  }

  var drum = @open_drums.remove(open)
  drum.right_shaft = shaft
  drum.tube.right = x
  @columns.drums.push(drum)
}
