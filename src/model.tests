// A slow, plain model of a gearbox's motion, which shares nothing with the code that it checks. It
// writes the spec's rules as equations in the parts' speeds, and solves them by elimination.
import ./gearbox { Gearbox }
import ./linkage { Joint }
import ./ratio { Ratio }

// Each is a list of factors, one for each shaft and then each gear, whose terms add up to zero.
pub type Equations = List<List<Int>>

pub fn equation(box: Gearbox, terms: [(Int, Int)]) -> List<Int> {
  var factors = List.filled(box.shafts.size + box.gears.size, 0)
  for (part, factor) in terms { factors[part] += factor }
  factors
}

pub fn equations(
  box: Gearbox,
  has_mesh: fn(Int) -> Bool,
  has_key: fn(Int) -> Bool,
  has_clutch: fn(Int) -> Bool,
  has_set: fn(Int) -> Bool,
) -> Equations {
  first_gear = box.shafts.size
  var pairs = List<List<(Int, Int)>>()
  for i, mesh in box.meshes {
    if not has_mesh(i) { continue }
    pairs.push([
      (first_gear + mesh.a, box.gears[mesh.a].teeth),
      (first_gear + mesh.b, box.gears[mesh.b].teeth),
    ])
  }

  for i, gear in box.gears {
    if not gear.is_loose and has_key(i) { pairs.push([(first_gear + i, 1), (gear.shaft, -1)]) }
  }

  for i, clutch in box.clutches {
    if not has_clutch(i) { continue }
    match clutch.grip {
      :gear(gear) => pairs.push([(first_gear + gear, 1), (box.gears[gear].shaft, -1)])
      :shafts(a, b) => pairs.push([(a, 1), (b, -1)])
      :brake(shaft) => pairs.push([(shaft, 1)])
    }
  }

  for i, set in box.sets {
    (s, r) = (set.sun_teeth, set.ring_teeth)
    if has_set(i) {
      pairs.push([(set.sun, s), (set.ring, r), (set.carrier, -(s + r))])
    }
  }

  pairs.map(terms => equation(box, terms))
}

pub fn with_engaged(box: Gearbox, engaged: [Size]) -> Equations {
  equations(box, _ => true, _ => true, clutch => engaged.any(each => each == clutch), _ => true)
}

pub fn of_joints(box: Gearbox, joints: [Joint]) -> Equations {
  equations(
    box,
    i => joints.has(:mesh(i)),
    i => joints.has(:key(i)),
    i => joints.has(:clutch(i)),
    i => joints.has(:set(i)),
  )
}

// The terms of "a turns `ratio` times for each turn of b".
pub fn turns_as(a: Int, ratio: Ratio, b: Int) -> List<(Int, Int)> {
  top = ratio.top.to_int() else panic("a small gearbox has small ratios")
  bottom = ratio.bottom.to_int() else panic("a small gearbox has small ratios")
  [(a, bottom), (b, -top)]
}

// Whether the equations force these terms to add up to zero.
pub fn force(box: Gearbox, known: Equations, terms: [(Int, Int)]) -> Bool {
  var rows = known + [equation(box, terms)]
  for i in 0..known.size {
    pivot = copy rows[i]
    column = pivot.find_where(factor => factor != 0) else continue
    for edit row in rows[i + 1..] {
      scale = row[column]
      var common = 0
      for j in 0..row.size {
        row[j] = row[j] * pivot[column] - pivot[j] * scale
        common = common.gcd(row[j])
      }

      if common > 1 {
        for edit factor in row { factor /= common }
      }
    }
  }

  rows[known.size].all(factor => factor == 0)
}

pub fn is_jammed(box: Gearbox, known: Equations) -> Bool {
  for part in 0..box.shafts.size + box.gears.size {
    if force(box, known, [(part, 1)]) { return true }
  }

  false
}

// Whether holding the output still would stop the input.
pub fn is_connected(box: Gearbox, known: Equations) -> Bool {
  force(box, known + [equation(box, [(box.output, 1)])], [(box.input, 1)])
}

pub type Answer = jam | stall | held | neutral | ratio

// The first of the five answers that fits.
pub fn answer(box: Gearbox, engaged: [Size]) -> Answer {
  known = with_engaged(box, engaged)
  is_plain_clutch =
    List.filled_by(box.clutches.size, i => engaged.has(i) and box.clutches[i].grip is not :brake(_))
  if is_jammed(box, equations(box, _ => true, _ => true, i => is_plain_clutch[i], _ => false)) {
    :jam
  } else if force(box, known, [(box.input, 1)]) {
    :stall
  } else if force(box, known, [(box.output, 1)]) {
    :held
  } else if force(box, known + [equation(box, [(box.input, 1)])], [(box.output, 1)]) {
    :ratio
  } else {
    :neutral
  }
}

// The fewest meshes on any way from the input to the output. Each equation ties two parts, and only
// a mesh's has two positive factors.
pub fn fewest_meshes(box: Gearbox, engaged: [Size]) -> Int {
  ties = with_engaged(box, engaged).map(factors => {
    a = factors.find_where(factor => factor != 0) else panic("it has two terms")
    b = factors.find_last_where(factor => factor != 0) else panic("it has two terms")
    (a, b, if factors[a] > 0 and factors[b] > 0 { 1 } else { 0 })
  })

  var fewest = List.filled(box.shafts.size + box.gears.size, Int(box.meshes.size) + 1)
  fewest[box.input] = 0
  for _ in 0..fewest.size {
    for (a, b, meshes) in ties {
      fewest[a] = min(fewest[a], fewest[b] + meshes)
      fewest[b] = min(fewest[b], fewest[a] + meshes)
    }
  }

  fewest[box.output]
}

// Every combination of clutches.
pub fn combinations(box: Gearbox) -> List<List<Size>> {
  var all: List<List<Size>> = [[]]
  for clutch in 0..box.clutches.size { all = all + all.map(chosen => chosen + [clutch]) }
  all
}
