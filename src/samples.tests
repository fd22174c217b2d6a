// Gearboxes that several modules' tests use.
import ./gearbox { Gearbox }

pub const five_speed: Str = embed "../examples/five-speed.box"
pub const twin_countershaft: Str = embed "../examples/twin-countershaft.box"

pub fn engage(box: Gearbox, names: Str) -> List<Size> {
  names.words()
    .map(name => box.clutches.find_where(clutch => clutch.name == name) else panic("typo"))
}
