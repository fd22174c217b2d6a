// Finds the stretches of shaft that a copy of the diagram draws bold.
import ./columns { gear_half_width }
import ./flow { Flow }
import ./gearbox { Gearbox }
import ./joints
import ./layout { Layout }
import ./loads { Load, Torques }

// Its left and right ends.
pub type Stretch = (Int, Int)

// Where a load is put on a shaft.
type Contact { x: Int, load: Load }

// Returns each shaft's stretches, from left to right. They run from the first place where the route
// meets it to the last, and in a speed with a ratio they leave out whatever can't carry power.
pub fn find(box: Gearbox, layout: Layout, engaged: [Size], flow: Flow) -> List<List<Stretch>> {
  var route = flow.route.map(joint => Load.joint(joint))
  if flow.loads_input(box) { route.push(:input) }
  if flow.verdict is :drives(_) { route.push(:output) }
  on_route = contacts(box, layout, route)

  // With no sets, every stretch is on some way from the input to the output.
  if box.sets.is_empty() or flow.verdict is not :drives(_) {
    return on_route.map(row => if row is [first, ..] {
      [(first.x, row[row.size - 1].x)]
    } else {
      []
    })
  }

  loads = [Load.input, Load.output] + joints.in_force(box, engaged).map(joint => Load.joint(joint))
  torques = Torques.of(box, loads)
  all = contacts(box, layout, loads)
  List.filled_by(box.shafts.size, shaft => match on_route[shaft] {
    [first, .., last] if not flow.held[shaft] =>
      twisted(torques, shaft, all[shaft], (first.x, last.x))
    else => []
  })
}

// The parts of a stretch that can have torque in them. `row` has all that can load its shaft.
fn twisted(torques: Torques, shaft: Size, row: [Contact], within: Stretch) -> List<Stretch> {
  has_torque = torques.along(shaft, row.map(contact => contact.load))
  var found = List<Stretch>()
  for at in 1..row.size {
    (left, right) = (row[at - 1].x, row[at].x)
    if left < within.0 or right > within.1 or not has_torque[at - 1] { continue }
    if edit found.last() is some(last) and last.1 == left {
      last.1 = right
    } else {
      found.push((left, right))
    }
  }

  found
}

// Returns each shaft's contacts, from left to right.
fn contacts(box: Gearbox, layout: Layout, loads: [Load]) -> List<List<Contact>> {
  var rows = List.filled(box.shafts.size, List<Contact>())
  for load in loads {
    for (shaft, x) in places_of(box, layout, load) { rows[shaft].push(Contact { x, load }) }
  }

  rows.map(row => row.sorted_by(contact => contact.x))
}

// Each shaft that a load is put on, and where.
fn places_of(box: Gearbox, layout: Layout, load: Load) -> List<(Size, Int)> {
  along = layout.along
  match load {
    :input => [(box.input, along.input_x)]
    :output => [(box.output, along.output_x)]
    :joint(:mesh(_)) => []
    :joint(:key(gear)) => [(box.gears[gear].shaft, along.gears[gear].x)]
    :joint(:clutch(clutch)) => match box.clutches[clutch].grip {
      :gear(gear) => {
        place = along.gears[gear]
        [(box.gears[gear].shaft, place.x + place.side.sign * gear_half_width)]
      }
      :shafts(_, _) => {
        drum = along.drums.first_where(each => each.clutch == clutch) else panic("it has a drum")
        [(drum.left_shaft, drum.tube.left), (drum.right_shaft, drum.tube.right)]
      }
      :brake(shaft) => {
        brake = along.brakes.first_where(each => each.clutch == clutch) else panic("it has a disc")
        [(shaft, brake.x)]
      }
    }
    :joint(:set(index)) => {
      (set, place) = (box.sets[index], along.sets[index])
      [(set.sun, place.x), (set.ring, place.ring_x), (set.carrier, place.carrier_x)]
    }
  }
}
