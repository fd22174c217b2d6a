// The things that need a place of their own along a gearbox's length.
import graph
import ./gearbox { Gearbox }
import ./precedence { Precedence }

pub type Purpose =
  | train(List<Size>)  // Gears that mesh, directly or through others, and so have to line up.
  | foot(Size)         // Where this clutch between two shafts stands on one of them.
  | set(Size)          // The column of this planetary set, where its sun stands on its shaft.
  | ring(Size)         // Where the drum of this set's ring stands on its shaft.
  | carrier(Size)
  | brake(Size)
  | input
  | output
  | bare  // A stretch that shows a shaft with no gear, member or brake, and has room for its name.

// A gear's position in one of the gearbox's order lines.
pub data Rank { order: Size, at: Size }

// Each of these shafts has to be in the open here, with no hollow shaft around it.
pub data Station { purpose: Purpose, shafts: List<Size>, ranks: List<Rank> = [] }

// Two gears on one axis that would both have to line up with the same train.
pub data Crowded { first: Size, second: Size }

// Two gears of an order line that can't be this way round, since each lines up with its train.
pub data Misordered { line: Int, left: Size, right: Size }

// The input and the output have to be outside all the stations for which this is true.
pub fn Station.is_inner(self) -> Bool { @purpose is not :input | :output | :bare }

pub fn list(box: Gearbox) -> List<Station> {
  var stations: List<Station> = [Station { purpose: :input, shafts: [box.input] }]
  for index, clutch in box.clutches {
    :shafts(a, b) = clutch.grip else continue
    for shaft in [a, b] {
      stations.push(Station { purpose: :foot(index), shafts: [shaft] })
    }
  }

  for gears in trains(box) {
    stations.push(Station { purpose: :train(gears), shafts: gears.map(g => box.gears[g].shaft) })
  }

  for index, set in box.sets {
    stations.push(Station { purpose: :ring(index), shafts: [set.ring] })
    stations.push(Station { purpose: :set(index), shafts: [set.sun] })
    stations.push(Station { purpose: :carrier(index), shafts: [set.carrier] })
  }

  for index, clutch in box.clutches {
    :brake(shaft) = clutch.grip else continue
    stations.push(Station { purpose: :brake(index), shafts: [shaft] })
  }

  var shown = Set.of([box.output])
  for station in stations {
    if station.purpose is not :foot(_) { shown.extend(station.shafts) }
  }

  for shaft in 0..box.shafts.size {
    if not shown.has(shaft) { stations.push(Station { purpose: :bare, shafts: [shaft] }) }
  }

  stations.push(Station { purpose: :output, shafts: [box.output] })
  add_ranks(box, edit stations)
  stations
}

fn add_ranks(box: Gearbox, edit stations: List<Station>) {
  var station_of = Map<Size, Size>()
  for index, station in stations {
    :train(gears) = station.purpose else continue
    for gear in gears { station_of[gear] = index }
  }

  var ordered = Precedence.new()
  for index, order in box.orders {
    row: List<Size> = order.gears.map(gear => station_of.get(gear) else panic("it has a train"))
    ordered.add(row) catch clash {
      (left, right) = (order.gears[clash.left], order.gears[clash.right])
      fail Misordered { line: order.line, left, right }
    }

    for at, station in row { stations[station].ranks.push(Rank { order: index, at }) }
  }
}

fn trains(box: Gearbox) -> List<List<Size>> {
  var joined = graph.UnionFind.new()
  for mesh in box.meshes { _ = joined.union(mesh.a, mesh.b) }

  var by_root = Map<Size, List<Size>>()
  for gear in 0..box.gears.size {
    edit train = by_root.get_or_insert(joined.find(gear), [])
    if train.first_where(other => box.axis_of_gear(other) == box.axis_of_gear(gear))
        is some(first) {
      fail Crowded { first, second: gear }
    }

    train.push(gear)
  }

  by_root.values()
}
