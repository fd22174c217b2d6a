// A mesh whose gears have others between them is drawn as a dashed tie, which goes around those in
// a lane beside their column. Ties that would otherwise overlap get lanes of their own.
import ./arrange { Arrangement }
import ./gearbox { Gearbox }
import ./indexes { counting }

const lane_step = 5

// The lanes are on the left and the right by turns. `extra` is how much farther out than the first.
pub data Lane { sign: Int, extra: Int }

pub data Ties {
  lanes: List<Lane?>,  // For each mesh, or none if no gear is in its way.
  margins: List<Int>,  // For each gear, the largest `extra` in its column.
}

pub fn assign(box: Gearbox, arrangement: Arrangement) -> Ties {
  rows = List.filled_by(box.gears.size, gear => arrangement.rows[box.axis_of_gear(gear)])
  ends = box.meshes.map(mesh => (min(rows[mesh.a], rows[mesh.b]), max(rows[mesh.a], rows[mesh.b])))
  from_top = counting(box.meshes.size).sorted_by(mesh => ends[mesh])

  var ties = Ties { lanes: box.meshes.map(_ => none), margins: box.gears.map(_ => 0) }
  for station in arrangement.stations {
    :train(gears) = station.purpose else continue
    var free_from = List<Size>()  // The row at which each lane's latest tie ends.
    for mesh in from_top {
      (top, bottom) = ends[mesh]
      if not gears.has(box.meshes[mesh].a) { continue }
      if not gears.any(gear => top < rows[gear] < bottom) { continue }
      lane = free_from.find_where(row => row <= top) else free_from.size
      free_from.grow_to(lane + 1, 0)
      free_from[lane] = bottom
      extra = lane / 2 * lane_step
      ties.lanes[mesh] = Lane { sign: if lane % 2 == 0 { -1 } else { 1 }, extra }
      for gear in gears { ties.margins[gear] = max(ties.margins[gear], extra) }
    }
  }

  ties
}
