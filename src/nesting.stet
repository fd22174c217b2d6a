// Decides whether an order of stations can be built, and how the shafts on each axis then nest.
//
// Stations are placed from left to right. A shaft runs from its first station to its last, so on
// each axis the shafts begin and end like brackets. One that begins before another has ended is
// hollow, and hides that other until it ends. A clutch between shafts is a drum that reaches from
// one foot to the other. Plain drums nest like brackets too, and no gear fits inside one. Breakable
// ones may be crossed, so they're left to crossings.stet. A train waits for the gears that an order
// line puts before it.
import ./drums { DrumStyle }
import ./gearbox { Gearbox }
import ./indexes { counting }
import ./stations { Station }

// Where a shaft begins and ends, as positions in the order, and which shaft it surrounds.
pub data Span { first: Int, last: Int, core: Size? }

// Whether a shaft that the designer put around another sits right on it, or may have others
// between.
pub type Fit = direct | stacked

// The fits to try, in turn. They differ only if the designer put some shaft around another.
pub fn fits_for(box: Gearbox) -> List<Fit> {
  if box.shafts.any(shaft => shaft.core is not none) { [:direct, :stacked] } else { [:direct] }
}

type Axis {
  shaft_count: Int = 0,
  inner_count: Int = 0,
  inner_placed: Int = 0,
  open_shafts: List<Size> = [],  // From the solid one outward.
  open_drums: List<Size> = [],   // From the largest inward.
}

// A shaft begins at its own first station, or earlier with a sleeve that was put around it.
type Reach { first: Int, last: Int, has_shown: Bool = false }

pub type Nesting {
  fit: Fit,
  pub readonly drum_style: DrumStyle,
  axes: List<Axis>,
  stations_left: List<Int>,  // For each shaft, with those of the shafts that were put around it.
  reaches: List<Reach?>,
  gears_placed: List<Int>,  // For each order line.
  awaits_input: Bool,
  awaits_output: Bool,
  position: Int = 0,
}

pub fn Nesting.new(box: Gearbox, all: [Station], fit: Fit, drum_style: DrumStyle) -> Nesting {
  var axes = List.filled(box.axis_count, Axis {})
  var stations_left = List.filled(box.shafts.size, 0)
  for shaft in box.shafts { axes[shaft.axis].shaft_count += 1 }
  for station in all {
    for shaft in station.shafts {
      stations_left[shaft] += 1
      if station.is_inner() { axes[box.shafts[shaft].axis].inner_count += 1 }
    }
  }

  for index, shaft in reverse box.shafts {
    if shaft.core is some(core) { stations_left[core] += stations_left[index] }
  }

  Nesting {
    fit,
    drum_style,
    axes,
    stations_left,
    reaches: box.shafts.map(_ => none),
    gears_placed: box.orders.map(_ => 0),
    awaits_input: all.any(station => station.purpose is :input),
    awaits_output: all.any(station => station.purpose is :output),
  }
}

pub fn Nesting.is_shared(self, axis: Size) -> Bool { @axes[axis].shaft_count > 1 }

// The clutch whose drum begins or ends at this station, if that has to nest with the others.
fn Nesting.drum_at(self, station: Station) -> Size? {
  if station.purpose is :foot(clutch) and @drum_style is :plain { clutch } else { none }
}

pub fn Nesting.can_place(self, box: Gearbox, station: Station) -> Bool {
  if station.ranks.any(rank => @gears_placed[rank.order] != rank.at) { return false }
  for shaft in station.shafts {
    index = box.shafts[shaft].axis
    axis = @axes[index]
    if not @can_show(box, shaft) { return false }
    if station.is_inner() and @awaits_input and index == box.shafts[box.input].axis { return false }

    fits = match station.purpose {
      :train(_) => axis.open_drums.is_empty()
      :foot(clutch) => axis.open_drums.last() == clutch or not axis.open_drums.has(clutch)
      :output => axis.inner_placed == 0 or axis.inner_placed == axis.inner_count
      :set(_) | :ring(_) | :carrier(_) | :brake(_) | :input | :bare => true
    }

    if not fits { return false }
  }

  true
}

// Whether this shaft can be in the open next.
fn Nesting.can_show(self, box: Gearbox, shaft: Size) -> Bool {
  open = @axes[box.shafts[shaft].axis].open_shafts
  if @fit is :direct {
    nearest = @nearest_open(box, shaft) else return true
    return open.last() == nearest
  }

  // One that has only begun for a sleeve's sake can as well run inside this shaft as around it.
  at = open.find(shaft) else return true
  open[at + 1..].all(outer => {
    @stations_left[outer] == 0 or not (@has_shown(outer) or must_surround(box, outer, shaft))
  })
}

fn Nesting.has_shown(self, shaft: Size) -> Bool { @reaches[shaft]?.has_shown else false }

fn must_surround(box: Gearbox, outer: Size, inner: Size) -> Bool {
  box.shafts[outer].core is some(core) and (core == inner or must_surround(box, core, inner))
}

// Returns this shaft if it has begun, or else the nearest that has among those that it must
// surround.
fn Nesting.nearest_open(self, box: Gearbox, shaft: Size) -> Size? {
  var at = shaft
  while @reaches[at] is none { at = try box.shafts[at].core }
  at
}

// Whether placing this station now leaves every way of finishing open, so a search needn't branch.
pub fn Nesting.is_harmless(self, box: Gearbox, station: Station) -> Bool {
  station.shafts.all(shaft => {
    index = box.shafts[shaft].axis
    axis = @axes[index]
    is_settled = match @fit {
      :direct => @reaches[shaft] is not none
      :stacked => @has_shown(shaft) and axis.open_shafts.last() == shaft
    }

    decides_nesting = @is_shared(index) and not is_settled
    begins_drum = @drum_at(station) is some(clutch) and not axis.open_drums.has(clutch)
    shuts_out_output = station.is_inner()
      and @awaits_output
      and axis.inner_placed == 0
      and index == box.shafts[box.output].axis
    not (decides_nesting or begins_drum or shuts_out_output)
  })
}

// How many more shafts and drums would be open after this station than before it.
pub fn Nesting.growth(self, box: Gearbox, station: Station) -> Int {
  var growth = 0
  for shaft in station.shafts {
    var next: Size? = shaft
    while next is some(layer) {
      if @reaches[layer] is none { growth += 1 }
      if @stations_left[layer] == 1 { growth -= 1 }
      next = box.shafts[layer].core
    }

    clutch = @drum_at(station) else continue
    growth += if @axes[box.shafts[shaft].axis].open_drums.has(clutch) { -1 } else { 1 }
  }

  growth
}

// The caller has checked `can_place`.
pub fn Nesting.place(edit self, box: Gearbox, station: Station) {
  for shaft in station.shafts {
    @begin(box, shaft)
    @show(box, shaft)
    drum = @drum_at(station)
    edit axis = @axes[box.shafts[shaft].axis]
    if station.is_inner() { axis.inner_placed += 1 }
    if drum is some(clutch) {
      if axis.open_drums.last() == clutch {
        _ = axis.open_drums.pop()
      } else {
        axis.open_drums.push(clutch)
      }
    }

    @count_off(box, shaft)
  }

  for rank in station.ranks { @gears_placed[rank.order] += 1 }
  if station.purpose is :input { @awaits_input = false }
  if station.purpose is :output { @awaits_output = false }
  @position += 1
}

fn Nesting.begin(edit self, box: Gearbox, shaft: Size) {
  if @reaches[shaft] is not none { return }
  if box.shafts[shaft].core is some(core) { @begin(box, core) }
  @reaches[shaft] = Reach { first: @position, last: @position }
  @axes[box.shafts[shaft].axis].open_shafts.push(shaft)
}

// Makes an open shaft the outermost. Those that were around it end, or run through it instead.
fn Nesting.show(edit self, box: Gearbox, shaft: Size) {
  edit own = @reaches[shaft] else panic("it has begun")
  own.has_shown = true
  first = own.first

  edit open = @axes[box.shafts[shaft].axis].open_shafts
  if open.last() == shaft { return }
  for outer in open.split_off(open.find(shaft) else panic("it hasn't ended")) {
    if outer == shaft or @stations_left[outer] == 0 { continue }
    edit reach = @reaches[outer] else panic("it has begun")
    reach.first = first
    open.push(outer)
  }

  open.push(shaft)
}

// A shaft ends once it has no stations left, and nothing is still around it.
fn Nesting.count_off(edit self, box: Gearbox, shaft: Size) {
  var next: Size? = shaft
  while next is some(layer) {
    @stations_left[layer] -= 1
    next = box.shafts[layer].core
  }

  edit open = @axes[box.shafts[shaft].axis].open_shafts
  for layer in open {
    edit reach = @reaches[layer] else panic("it has begun")
    reach.last = @position
  }

  while open.last() is some(outermost) and @stations_left[outermost] == 0 { _ = open.pop() }
}

// With the set of stations that are placed, this decides what can still follow.
pub fn Nesting.open_parts(self) -> List<List<Size>> {
  [@axes.flat_map(axis => axis.open_shafts), @axes.flat_map(axis => axis.open_drums)]
}

// Returns each shaft's span, or none if the order can't be built. The order has every station once,
// and none has been placed yet.
pub fn Nesting.spans_for(self, box: Gearbox, all: [Station], order: [Size]) -> List<Span>? {
  var nesting = copy self
  for index in order {
    if not nesting.can_place(box, all[index]) { return none }
    nesting.place(box, all[index])
  }

  with_cores(box, nesting.reaches.map(reach => reach else panic("every shaft has a station")))
}

// A shaft's core is the shortest of those on its axis that reach past it.
fn with_cores(box: Gearbox, reaches: [Reach]) -> List<Span> {
  var spans = reaches.map(reach => Span { first: reach.first, last: reach.last, core: none })
  var latest: List<Size?> = List.filled_by(box.axis_count, _ => none)
  from_left =
    counting(reaches.size).sorted_by(shaft => (reaches[shaft].first, -reaches[shaft].last))
  for shaft in from_left {
    var core = replace(edit latest[box.shafts[shaft].axis], shaft)
    while core is some(inner) and spans[inner].last < spans[shaft].first {
      core = spans[inner].core
    }

    spans[shaft].core = core
  }

  spans
}
