// The two ways of drawing the drums in a gearbox, and which of them it may have.
import ./gearbox { Gearbox }

// A plain drum is whole: nothing crosses it, and no gear stands inside it. A breakable one is a
// limb, whose lines are broken to let a gear or a disc through. With those, sleeves run far, so
// everything gets more room.
//
// The columns are in pixels. They give how much wider a hollow shaft is than its core, and the
// space between stations on an axis.
pub table DrumStyle | sleeve_step: Int | spacing: Int {
  plain             | 6                | 6
  breakable         | 10               | 20
}

// The styles to try, in turn. With no set or brake, a drum is only broken as the last way to keep
// the order lines.
pub fn styles_for(box: Gearbox) -> List<DrumStyle> {
  if not box.is_ordinary() {
    [:breakable]
  } else if box.orders.is_empty() {
    [:plain]
  } else {
    [:plain, :breakable]
  }
}
