// A gearbox as its designer describes it, before anything has a place. Shafts, gears, sets and
// clutches refer to each other by their positions in the Gearbox's lists.

pub type Teeth = Int where it >= 1

pub data Shaft {
  name: Text,
  axis: Size,
  core: Size?,  // The shaft that the designer put this one around, which is earlier in the list.
}

pub data Gear { name: Text, teeth: Teeth, shaft: Size, is_loose: Bool }

pub data Mesh { a: Size, b: Size }

// A planetary set, whose members are on three different shafts of one axis.
pub data Planetary {
  name: Text,
  sun_teeth: Teeth,
  ring_teeth: Teeth,
  sun: Size,
  ring: Size,
  carrier: Size,
}

// What a clutch locks: a loose gear to its shaft, or two shafts on one axis to each other. A brake
// is a clutch that locks a shaft to the housing.
pub type Grip = gear(Size) | shafts(Size, Size) | brake(Size)

pub data Clutch { name: Text, grip: Grip }

// A combination of clutches that are engaged together.
pub data Speed { name: Text, clutches: List<Size> }

// Gears that the sheet has to show from left to right, and the line that says so.
pub data GearOrder { line: Int, gears: List<Size> }

pub data Gearbox {
  title: Text? = none,
  axis_count: Size = 0,
  shafts: List<Shaft> = [],
  gears: List<Gear> = [],
  meshes: List<Mesh> = [],
  sets: List<Planetary> = [],
  clutches: List<Clutch> = [],
  speeds: List<Speed> = [],
  orders: List<GearOrder> = [],
  input: Size = 0,
  output: Size = 0,
}

pub fn Gearbox.axis_of_gear(self, gear: Size) -> Size { @shafts[@gears[gear].shaft].axis }

// Whether it has no planetary set and no brake.
pub fn Gearbox.is_ordinary(self) -> Bool {
  claim result == (@sets.size == 0 and every clutch in @clutches { clutch.grip is not :brake(_) })

  @sets.is_empty() and not @clutches.any(clutch => clutch.grip is :brake(_))
}

pub fn Gearbox.without_brakes(self, engaged: [Size]) -> List<Size> {
  engaged.filter(clutch => @clutches[clutch].grip is not :brake(_))
}
