// Counts the crossings in an order of stations, for a gearbox whose drums are breakable.
//
// The shafts nest near their axis, and never cross. Further out, a drum reaches from a ring or a
// carrier to its foot, or from one foot of a clutch to the other. A drum may reach over a set, or
// over the whole of another drum. It's crossed by one that's only partly under it, and by any
// brake, since that has to reach the housing.
//
// Any gear under a drum counts as a crossing too, because the gears have no sizes yet. A small one
// may turn out to fit, and then `limbs.break_lines` leaves the drum whole.
import ./gearbox { Gearbox }
import ./stations { Station }

// Places along an axis count three to a station, since a carrier's drum ends beside its set's
// column.
type Reach { axis: Size, left: Int, right: Int }

fn Reach.of(axis: Size, a: Int, b: Int) -> Reach {
  Reach { axis, left: min(a, b), right: max(a, b) }
}

fn Reach.covers(self, place: Int) -> Bool { @left < place < @right }

pub data Crossings {
  by_discs: Int = 0,
  by_gears: Int = 0,
  drum_length: Int = 0,  // Of the rings' and carriers' drums, in stations.
}

pub fn Crossings.total(self) -> Int { @by_discs + @by_gears }

pub fn count(box: Gearbox, all: [Station], order: [Size]) -> Crossings {
  var columns = List.filled(box.sets.size, 0)
  for position, index in order {
    if all[index].purpose is :set(set) { columns[set] = position }
  }

  var found = Crossings {}, drums = List<Reach>()
  var first_feet: List<Int?> = box.clutches.map(_ => none)
  for position, index in order {
    axis = box.shafts[all[index].shafts[0]].axis
    match all[index].purpose {
      :ring(set) | :carrier(set) => {
        aside = if all[index].purpose is :carrier(_) { (position - columns[set]).sign() } else { 0 }
        drums.push(Reach.of(axis, 3 * position, 3 * columns[set] + aside))
        found.drum_length += (position - columns[set]).abs()
      }
      :foot(clutch) => if replace(edit first_feet[clutch], position) is some(first) {
        drums.push(Reach.of(axis, 3 * first, 3 * position))
      }
      else => {}
    }
  }

  for at, drum in drums {
    found.by_discs += drums[..at].count(
      other => other.axis == drum.axis
        and (drum.covers(other.left) and other.covers(drum.right)
          or other.covers(drum.left) and drum.covers(other.right))
    )
  }

  for position, index in order {
    if all[index].purpose is not :train(_) | :brake(_) { continue }
    edit total = if all[index].purpose is :brake(_) { found.by_discs } else { found.by_gears }
    for shaft in all[index].shafts {
      total += drums.count(
        drum => drum.axis == box.shafts[shaft].axis and drum.covers(3 * position)
      )
    }
  }

  found
}
