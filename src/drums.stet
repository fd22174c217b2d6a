// The two ways of drawing the drums in a gearbox, and which of them it may have.
import ./gearbox { Gearbox }

// A plain drum is whole: nothing crosses it, and no gear stands inside it. A breakable one is a
// limb, whose lines are broken to let a gear or a disc through. With those, sleeves run far, so
// everything gets more room.
//
// The columns are in pixels:
// - `sleeve_step` is how much wider a hollow shaft is than its core.
// - `spacing` is between the stations on an axis.
// - `least_height` is of a drum or a sun above the shafts, and leaves room for their labels.
// - `drum_step` is from one drum to the next, and leaves room for a label.
pub table DrumStyle | sleeve_step: Int | spacing: Int | least_height: Int | drum_step: Int {
  plain             | 6                | 6            | 18                | 18
  breakable         | 10               | 20           | 28                | 20
}

// The styles to try, in turn. With no set or brake, a drum is only broken as the last way to keep
// the order lines.
pub fn styles_for(box: Gearbox) -> List<DrumStyle> {
  if not box.is_ordinary() {
    [:breakable]
  } else if box.orders.is_empty() {
    [:plain]
  } else {
    [:plain, :breakable]
  }
}
