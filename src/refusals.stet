// Says why a gearbox's sheet can't be drawn.
import ./drums { DrumStyle }
import ./gearbox { Gearbox }
import ./nesting { Nesting }
import ./search { NoOrder }
import ./stations { Crowded, Misordered, Purpose }

pub fn of_crowded(box: Gearbox, pair: Crowded) -> Text {
  names = "{box.gears[pair.first].name} and {box.gears[pair.second].name}"
  "{names} are on one axis, so they can't both line up with the gears that join them"
}

pub fn of_misordered(box: Gearbox, pair: Misordered) -> Text {
  (left, right) = (box.gears[pair.left].name, box.gears[pair.right].name)
  "line {pair.line}: {left} can't be to the left of {right}, since gears that mesh line up"
}

pub fn of_no_order(box: Gearbox, reason: NoOrder, effort: u16) -> Text {
  match reason {
    :impossible(tangled) => describe(box, diagnose(box, effort), tangled)
    :gave_up => "no way to nest the shafts was found in time: try a higher --effort"
  }
}

// What's to blame for shafts that can't be nested.
type Cause =
  | shafts  // They couldn't be with no order lines either.
  | order
  | input_flange  // The order could be kept if this left its place.
  | output_flange
  | either_flange
  | both_flanges

fn describe(box: Gearbox, cause: Cause, tangled: [Size]) -> Text {
  names = tangled.map(shaft => box.shafts[shaft].name).join(", ")
  hides = "however these shafts are nested, one hides a gear or a clutch of another: {names}"
  in_order = "with the gears in the order given"
  input = "IN on shaft {box.shafts[box.input].name}"
  output = "OUT on shaft {box.shafts[box.output].name}"
  between = "would have to stand between the parts on its axis"
  match cause {
    :shafts => hides
    :order => "{in_order}, {hides}"
    :input_flange => "{in_order}, {input} {between}"
    :output_flange => "{in_order}, {output} {between}"
    :either_flange => "{in_order}, {input} {between}, or else {output} would"
    :both_flanges => "{in_order}, {input} {between}, and so would {output}"
  }
}

// Takes away one demand at a time, to see which of them is in the way.
fn diagnose(box: Gearbox, effort: u16) -> Cause {
  if box.orders.is_empty() { return :shafts }
  unordered = Gearbox { ..box, orders: [] }

  // A flange is blamed only if some other order would do, and any order may break a drum.
  if can_nest(box, [:input, :output], effort) and can_nest(unordered, [], effort) {
    return match (can_nest(box, [:input], effort), can_nest(box, [:output], effort)) {
      (true, false) => :input_flange
      (false, true) => :output_flange
      (true, true) => :either_flange
      (false, false) => :both_flanges
    }
  }

  // With its order lines gone, it may no longer have the right to break one.
  is_refused_anyway = drums.styles_for(unordered)
    .all(style => why_not_nested(unordered, style, [], effort) is some(:impossible(_)))
  if is_refused_anyway { :shafts } else { :order }
}

// A search that gives up counts as a no, so moving the flanges that are blamed is always enough.
fn can_nest(box: Gearbox, freed: [Purpose], effort: u16) -> Bool {
  why_not_nested(box, :breakable, freed, effort) is none
}

// Returns none if an order of stations is found, when the `freed` flanges may leave their places.
fn why_not_nested(box: Gearbox, drum_style: DrumStyle, freed: [Purpose], effort: u16) -> NoOrder? {
  var all = stations.list(box) catch _ { panic("its trains have been listed before") }

  // A freed flange still needs its shaft in the open somewhere, which is all that a bare stretch
  // asks for.
  for edit station in all {
    if freed.has(station.purpose) { station.purpose = :bare }
  }

  var last_reason: NoOrder? = none
  for fit in nesting.fits_for(box) {
    empty = Nesting.new(box, all, fit, drum_style)
    _ = search.buildable_order(box, all, empty, search.work_for(effort)) catch reason {
      last_reason = reason
      continue
    }

    return none
  }

  last_reason
}
