// Gearboxes that several modules' tests use.
import random
import ./gearbox { Gearbox }

pub const five_speed: Str = embed "../examples/five-speed.box"
pub const twin_countershaft: Str = embed "../examples/twin-countershaft.box"
pub const dual_clutch: Str = embed "../examples/dual-clutch.box"

pub fn engage(box: Gearbox, names: Str) -> List<Size> {
  names.words()
    .map(name => box.clutches.find_where(clutch => clutch.name == name) else panic("typo"))
}

// Describes a small gearbox of any shape, with few tooth counts so that loops sometimes agree. It
// always reads, but may be locked, or impossible to arrange.
pub fn random_text(seed: Int) -> Text {
  var rng = random.new(seed), text = "", axes = List<Int>()
  for shaft in 0..rng.between(2, 7) {
    if shaft >= 2 and rng.chance(0.5) {
      other = rng.below(shaft)
      text.add("shaft s{shaft} {if rng.chance(0.5) { "with" } else { "around" }} s{other}\n")
      if rng.chance(0.6) { text.add("clutch K{shaft} s{shaft} s{other}\n") }
      for third in 0..shaft {
        if third != other and axes[third] == axes[other] and rng.chance(0.3) {
          text.add("clutch K{shaft}.{third} s{shaft} s{third}\n")
        }
      }

      axes.push(axes[other])
    } else {
      text.add("shaft s{shaft}\n")
      axes.push(shaft)
    }
  }

  text.add("input s{rng.below(axes.size)}\noutput s{rng.below(axes.size)}\n")
  for train in 0..rng.between(0, 6) {
    var used = List<Int>()
    for _ in 0..rng.between(2, 5) {
      shaft = rng.below(axes.size)
      if used.has(axes[shaft]) { continue }
      name = "g{train}.{used.size}"
      is_loose = rng.chance(0.4)
      teeth = [12, 24, 24, 36, 90][rng.below(5)]
      text.add("gear {name} {teeth} {if is_loose { "loose " } else { "" }}on s{shaft}\n")
      if is_loose and rng.chance(0.8) { text.add("clutch C{name} {name}\n") }
      if used.size > 0 {
        mate = rng.below(used.size)
        text.add("mesh {name} g{train}.{mate}\n")
        if mate > 0 and rng.chance(0.2) { text.add("mesh {name} g{train}.0\n") }
      }

      used.push(axes[shaft])
    }
  }

  text
}
