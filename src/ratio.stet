// Exact fractions of any size. None is zero, since a gear that's driven never stands still.
import big { Integer }

pub type Ratio { pub readonly top: Integer, pub readonly bottom: Integer }
  claim @top.value() != 0 and @bottom.value() > 0

// Returns top / bottom in its lowest terms.
pub fn Ratio.of(top: Integer, bottom: Integer) -> Ratio {
  require not top.is_zero() and not bottom.is_zero()
  claim result.top.value() * bottom.value() == top.value() * result.bottom.value()

  common = Integer.from_sign_and_magnitude(bottom.negative, top.magnitude.gcd(bottom.magnitude))
  Ratio { top: divide_exactly(top, common), bottom: divide_exactly(bottom, common) }
}

pub fn divide_exactly(n: Integer, divisor: Integer) -> Integer {
  claim result.value() * divisor.value() == n.value()

  division = n.div_rem_truncated(divisor) else panic("a common divisor isn't zero")
  if not division.remainder.is_zero() { panic("a common divisor leaves no remainder") }
  division.quotient
}

pub fn Ratio.one() -> Ratio {
  claim result.top.value() == 1 and result.bottom.value() == 1

  Ratio { top: Integer.from_int(1), bottom: Integer.from_int(1) }
}

// Returns this ratio times top / bottom.
pub fn Ratio.times(self, top: Int, bottom: Int) -> Ratio {
  require top != 0 and bottom != 0
  claim result.top.value() * (@bottom.value() * bottom)
    == @top.value() * top * result.bottom.value()

  Ratio.of(@top.mul_int(top), @bottom.mul_int(bottom))
}

pub fn Ratio.equals(self, other: Ratio) -> Bool {
  claim result == (@top.value() * other.bottom.value() == other.top.value() * @bottom.value())

  @top.mul(other.bottom).compare(other.top.mul(@bottom)) == 0
}

pub fn Ratio.is_negative(self) -> Bool {
  claim result == (@top.value() < 0)

  @top.negative
}

pub spec fn Ratio.opposite(self) -> Ratio {
  claim result.top.value() == -@top.value() and result.bottom.value() == @bottom.value()

  Ratio { top: Integer { negative: not @top.negative, magnitude: @top.magnitude }, bottom: @bottom }
}

// Compares the two without their signs.
pub fn Ratio.is_larger_than(self, other: Ratio) -> Bool {
  @top.abs().mul(other.bottom).compare(other.top.abs().mul(@bottom)) > 0
}

// As in "-43/12", or "3" for a whole number.
pub fn Ratio.fraction(self) -> Text {
  if @bottom.to_int() == 1 { "{@top}" } else { "{@top}/{@bottom}" }
}

// As in "-3.583", rounded to three places. Where those would all be zeros, it's rounded to three
// significant digits, as in "0.000278".
pub fn Ratio.decimal(self) -> Text {
  // It never reads as zero.
  claim any digit in result.bytes { '1' <= digit <= '9' }

  places = if @rounded(3).is_zero() { @places_for_three_digits() } else { 3 }
  digits = @rounded(places).decimal().pad_start(places + 1, '0')
  prove any digit in digits.bytes { '1' <= digit <= '9' }
  sign = if @is_negative() { "-" } else { "" }
  "{sign}{digits[..digits.size - places]}.{digits[digits.size - places..]}"
}

// The top without its sign, with the point moved this many places to the right.
spec fn Ratio.shifted_top(self, places: Int) -> Int { @top.value().abs() * big.power(10, places) }

// Its digits to this many places, without the sign and the point.
fn Ratio.rounded(self, places: Size) -> Integer {
  claim result.value() >= 0
  claim -@bottom.value() < result.value() * @bottom.value() - @shifted_top(places) < @bottom.value()

  shifted = @top.abs().mul(Integer.from_int(10).pow(places))
  shifted.div_rounded(@bottom, :half_even) else panic("the bottom isn't zero")
}

// The most places at which a small ratio still rounds to three digits. The search starts a little
// short of that.
fn Ratio.places_for_three_digits(self) -> Size {
  claim @shifted_top(result) >= @bottom.value()

  var places: Size = @bottom.decimal().size - @top.abs().decimal().size
  while @rounded(places + 1).compare(Integer.from_int(1000)) < 0 { places += 1 }
  places
}
