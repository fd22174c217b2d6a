// The things that need a place of their own along a gearbox's length.
import graph
import ./gearbox { Gearbox }

pub type Purpose =
  | train(List<Size>)  // Gears that mesh, directly or through others, and so have to line up.
  | foot(Size)         // Where this clutch between two shafts stands on one of them.
  | set(Size)          // The column of this planetary set, where its sun stands on its shaft.
  | ring(Size)         // Where the drum of this set's ring stands on its shaft.
  | carrier(Size)
  | brake(Size)
  | input
  | output
  | bare  // A stretch that shows a shaft with no gear, member or brake, and has room for its name.

// Each of these shafts has to be in the open here, with no hollow shaft around it.
pub data Station { purpose: Purpose, shafts: List<Size> }

// Two gears on one axis that would both have to line up with the same train.
pub data Crowded { first: Size, second: Size }

// The input and the output have to be outside all the stations for which this is true.
pub fn Station.is_inner(self) -> Bool { @purpose is not :input | :output | :bare }

pub fn list(box: Gearbox) -> List<Station> {
  var stations: List<Station> = [Station { purpose: :input, shafts: [box.input] }]
  for index, clutch in box.clutches {
    :shafts(a, b) = clutch.grip else continue
    for shaft in [a, b] {
      stations.push(Station { purpose: :foot(index), shafts: [shaft] })
    }
  }

  for gears in trains(box) {
    stations.push(Station { purpose: :train(gears), shafts: gears.map(g => box.gears[g].shaft) })
  }

  for index, set in box.sets {
    stations.push(Station { purpose: :ring(index), shafts: [set.ring] })
    stations.push(Station { purpose: :set(index), shafts: [set.sun] })
    stations.push(Station { purpose: :carrier(index), shafts: [set.carrier] })
  }

  for index, clutch in box.clutches {
    :brake(shaft) = clutch.grip else continue
    stations.push(Station { purpose: :brake(index), shafts: [shaft] })
  }

  var shown = Set.of([box.output])
  for station in stations {
    if station.purpose is not :foot(_) { shown.extend(station.shafts) }
  }

  for shaft in 0..box.shafts.size {
    if not shown.has(shaft) { stations.push(Station { purpose: :bare, shafts: [shaft] }) }
  }

  stations.push(Station { purpose: :output, shafts: [box.output] })
  stations
}

fn trains(box: Gearbox) -> List<List<Size>> {
  var joined = graph.UnionFind.new()
  for mesh in box.meshes { _ = joined.union(mesh.a, mesh.b) }

  var by_root = Map<Size, List<Size>>()
  for gear in 0..box.gears.size {
    edit train = by_root.get_or_insert(joined.find(gear), [])
    if train.first_where(other => box.axis_of_gear(other) == box.axis_of_gear(gear))
        is some(first) {
      fail Crowded { first, second: gear }
    }

    train.push(gear)
  }

  by_root.values()
}
