// Decides whether an order of stations can be built, and how the shafts on each axis then nest.
//
// Stations are placed from left to right. A shaft runs from its first station to its last, so on
// each axis the shafts begin and end like brackets. One that begins before another has ended is
// hollow, and hides that other until it ends. A clutch between shafts is a drum that reaches from
// one foot to the other. Drums nest like brackets too, and no gear fits inside one.
import ./gearbox { Gearbox }
import ./stations { Station }

// Where a shaft begins and ends, as positions in the order, and which shaft it surrounds.
pub data Span { first: Int, last: Int, core: Size? }

type Axis {
  shaft_count: Int = 0,
  inner_count: Int = 0,
  inner_placed: Int = 0,
  open_shafts: List<Size> = [],  // From the solid one outward.
  open_drums: List<Size> = [],   // From the largest inward.
}

pub type Nesting {
  axes: List<Axis>,
  stations_left: List<Int>,  // For each shaft, with those of the shafts that were put around it.
  pub readonly spans: List<Span?>,
  position: Int = 0,
  has_input: Bool = false,
  has_output: Bool = false,
}

pub fn Nesting.new(box: Gearbox, all: [Station]) -> Nesting {
  var axes = List.filled(box.axis_count, Axis {})
  var stations_left = List.filled(box.shafts.size, 0)
  for shaft in box.shafts { axes[shaft.axis].shaft_count += 1 }
  for station in all {
    for shaft in station.shafts {
      stations_left[shaft] += 1
      if station.is_inner() { axes[box.shafts[shaft].axis].inner_count += 1 }
    }
  }

  for index, shaft in reverse box.shafts {
    if shaft.core is some(core) { stations_left[core] += stations_left[index] }
  }

  Nesting { axes, stations_left, spans: box.shafts.map(_ => none) }
}

pub fn Nesting.is_shared(self, axis: Size) -> Bool { @axes[axis].shaft_count > 1 }

pub fn Nesting.can_place(self, box: Gearbox, station: Station) -> Bool {
  for shaft in station.shafts {
    index = box.shafts[shaft].axis
    axis = @axes[index]
    if @nearest_open(box, shaft) is some(open) and axis.open_shafts.last() != open { return false }
    if station.is_inner() and not @has_input and index == box.shafts[box.input].axis {
      return false
    }

    fits = match station.purpose {
      :train(_) => axis.open_drums.is_empty()
      :foot(clutch) => axis.open_drums.last() == clutch or not axis.open_drums.has(clutch)
      :output => axis.inner_placed == 0 or axis.inner_placed == axis.inner_count
      :input | :bare => true
    }

    if not fits { return false }
  }

  true
}

// Returns this shaft if it has begun, or else the nearest that has among those that it must
// surround.
fn Nesting.nearest_open(self, box: Gearbox, shaft: Size) -> Size? {
  var at = shaft
  while @spans[at] is none { at = try box.shafts[at].core }
  at
}

// Whether placing this station now leaves every way of finishing open, so a search needn't branch.
pub fn Nesting.is_harmless(self, box: Gearbox, station: Station) -> Bool {
  station.shafts.all(shaft => {
    index = box.shafts[shaft].axis
    axis = @axes[index]
    begins_shaft = @is_shared(index) and @spans[shaft] is none
    begins_drum = station.purpose is :foot(clutch) and not axis.open_drums.has(clutch)
    shuts_out_output = station.is_inner()
      and not @has_output
      and axis.inner_placed == 0
      and index == box.shafts[box.output].axis
    not (begins_shaft or begins_drum or shuts_out_output)
  })
}

// How many more shafts and drums would be open after this station than before it.
pub fn Nesting.growth(self, box: Gearbox, station: Station) -> Int {
  var growth = 0
  for shaft in station.shafts {
    var next: Size? = shaft
    while next is some(layer) {
      if @spans[layer] is none { growth += 1 }
      if @stations_left[layer] == 1 { growth -= 1 }
      next = box.shafts[layer].core
    }

    :foot(clutch) = station.purpose else continue
    growth += if @axes[box.shafts[shaft].axis].open_drums.has(clutch) { -1 } else { 1 }
  }

  growth
}

// The caller has checked `can_place`.
pub fn Nesting.place(edit self, box: Gearbox, station: Station) {
  for shaft in station.shafts {
    @begin(box, shaft)
    edit axis = @axes[box.shafts[shaft].axis]
    if station.is_inner() { axis.inner_placed += 1 }
    if station.purpose is :foot(clutch) {
      if axis.open_drums.last() == clutch {
        _ = axis.open_drums.pop()
      } else {
        axis.open_drums.push(clutch)
      }
    }

    @count_off(box, shaft)
  }

  if station.purpose is :input { @has_input = true }
  if station.purpose is :output { @has_output = true }
  @position += 1
}

fn Nesting.begin(edit self, box: Gearbox, shaft: Size) {
  if @spans[shaft] is not none { return }
  if box.shafts[shaft].core is some(core) { @begin(box, core) }
  edit open = @axes[box.shafts[shaft].axis].open_shafts
  @spans[shaft] = Span { first: @position, last: @position, core: open.last() }
  open.push(shaft)
}

fn Nesting.count_off(edit self, box: Gearbox, shaft: Size) {
  @stations_left[shaft] -= 1
  if edit @spans[shaft] is some(span) { span.last = @position }
  if @stations_left[shaft] == 0 { _ = @axes[box.shafts[shaft].axis].open_shafts.pop() }
  if box.shafts[shaft].core is some(core) { @count_off(box, core) }
}

// With the set of stations that are placed, this decides what can still follow.
pub fn Nesting.open_parts(self) -> List<List<Size>> {
  [@axes.flat_map(axis => axis.open_shafts), @axes.flat_map(axis => axis.open_drums)]
}

// Returns each shaft's span, or none if the order can't be built. The order has every station once.
pub fn spans_for(box: Gearbox, all: [Station], order: [Size]) -> List<Span>? {
  var nesting = Nesting.new(box, all)
  for index in order {
    if not nesting.can_place(box, all[index]) { return none }
    nesting.place(box, all[index])
  }

  nesting.spans.map(span => span else panic("every shaft has a station"))
}
