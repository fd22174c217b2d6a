// A slow, plain model of which orders of stations can be built, which shares nothing with
// nesting.stet. It tries every way of putting the shafts around each other.
import ./drums { DrumStyle }
import ./gearbox { Gearbox }
import ./stations { Station }

// For each shaft, itself and those that it surrounds.
pub type Layers = List<List<Size>>

// Every way that puts each shaft somewhere around the one that the designer named.
pub fn ways_to_nest(box: Gearbox) -> List<Layers> {
  var choices: List<List<Size?>> = [[]]
  for shaft in box.shafts {
    var cores: List<Size?> = [none]
    for index, other in box.shafts {
      if other.axis == shaft.axis { cores.push(Size(index)) }
    }

    choices = choices.flat_map(chosen => cores.map(core => chosen + [core]))
  }

  choices.filter_map(cores => layers_of(box, cores))
}

fn layers_of(box: Gearbox, cores: [Size?]) -> Layers? {
  var all = Layers()
  for index, shaft in box.shafts {
    var layers: List<Size> = [index]
    while cores[layers[layers.size - 1]] is some(core) {
      if layers.has(core) { return none }
      layers.push(core)
    }

    if shaft.core is some(core) and not layers.has(core) { return none }
    all.push(layers)
  }

  all
}

pub fn permutations(count: Size) -> List<List<Size>> {
  if count == 0 { return [[]] }
  permutations(count - 1)
    .flat_map(rest => List.filled_by(count, at => rest[..at] + [Size(count - 1)] + rest[at..]))
}

pub fn can_build(box: Gearbox, ways: [Layers], order: [Station], drum_style: DrumStyle) -> Bool {
  if not keeps_the_order_lines(box, order) { return false }
  for axis in 0..box.axis_count {
    row = order.filter(station => station.shafts.any(shaft => box.shafts[shaft].axis == axis))
    if not (has_flanges_outside(row) and (drum_style is :breakable or has_clear_drums(row))) {
      return false
    }

    shown = row.flat_map(station => station.shafts).filter(shaft => box.shafts[shaft].axis == axis)
    if not ways.any(way => buries_nothing(way, shown)) { return false }
  }

  true
}

// Tries every order of these stations.
pub fn can_build_some_order(box: Gearbox, all: [Station], drum_style: DrumStyle) -> Bool {
  ways = ways_to_nest(box)
  permutations(all.size).any(order => can_build(box, ways, order.map(at => all[at]), drum_style))
}

pub fn keeps_the_order_lines(box: Gearbox, order: [Station]) -> Bool {
  box.orders.all(line => {
    columns = line.gears.map(
      gear => order.find_where(station => station.purpose is :train(gears) and gears.has(gear))
        else panic("it has a train")
    )
    columns.is_sorted() and Set.of(columns).size == columns.size
  })
}

fn has_flanges_outside(row: [Station]) -> Bool {
  for at, station in row {
    is_leftmost = row[..at].all(other => other.purpose is :input | :output | :bare)
    is_rightmost = row[at..].all(other => other.purpose is :input | :output | :bare)
    if station.purpose is :input and not is_leftmost { return false }
    if station.purpose is :output and not (is_leftmost or is_rightmost) { return false }
  }

  true
}

// A drum holds no gear, and of another drum either both feet or neither.
fn has_clear_drums(row: [Station]) -> Bool {
  for at, foot in row {
    if foot.purpose is not :foot(_) { continue }
    length = row[at + 1..].find_where(other => other.purpose == foot.purpose) else continue
    inside = row[at + 1..at + 1 + length]
    for held in inside {
      count = inside.count(other => other.purpose == held.purpose)
      if held.purpose is :train(_) or (held.purpose is :foot(_) and count == 1) { return false }
    }
  }

  true
}

// `shown` has the shaft that's in the open at each station of an axis. A shaft has to be there at
// its own stations and at those of its sleeves, and at no other in between.
fn buries_nothing(way: Layers, shown: [Size]) -> Bool {
  shown.all(shaft => {
    first = shown.find_where(other => way[other].has(shaft)) else panic("it has a station")
    last = shown.find_last_where(other => way[other].has(shaft)) else panic("it has a station")
    shown[first..last].all(other => way[other].has(shaft))
  })
}
