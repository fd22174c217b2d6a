// Linear equations in the speeds of a gearbox's parts, which are solved exactly by elimination.
//
// A part's number is its unknown. A negative unknown is a tag, which counts for nothing but is
// carried along, to show how much of a tagged equation went into one that was worked out.
import big { Integer }
import ./laws
import ./ratio { Ratio }

pub data Term { unknown: Int, factor: Integer }

pub fn term(unknown: Int, factor: Int) -> Term {
  Term { unknown, factor: Integer.from_int(factor) }
}

// Its terms add up to zero. They're in the order of their unknowns, and none has a factor of zero.
pub type Equation { pub readonly terms: List<Term> }

spec fn Term.amount(self, motion: [Integer]) -> Int {
  @factor.value() * laws.speed(motion, @unknown)
}

pub spec fn total(terms: [Term], motion: [Integer]) -> Int {
  terms.sum(each => each.amount(motion))
}

pub spec fn Equation.holds(self, motion: [Integer]) -> Bool { total(@terms, motion) == 0 }

pub fn Equation.of(terms: [Term]) -> Equation {
  claim every motion: List<Integer> { result.holds(motion) == (total(terms, motion) == 0) }

  Equation { terms: in_lowest_terms(collected(terms.sorted_by(each => each.unknown))) }
}

// Adds up neighbors that have the same unknown, and leaves out what comes to zero.
fn collected(terms: [Term]) -> List<Term> {
  claim every motion: List<Integer> { total(result, motion) == total(terms, motion) }

  var sums = List<Term>()
  for at, each in terms {
    invariant every motion: List<Integer> { total(sums, motion) == total(terms[..at], motion) }

    var sum = copy each
    if sums.last() is some(last) and last.unknown == each.unknown {
      sum.factor = sum.factor.add(last.factor)
      _ = sums.pop()
    }

    if not sum.factor.is_zero() { sums.push(sum) }
  }

  sums
}

fn in_lowest_terms(take terms: List<Term>) -> List<Term> {
  claim every motion: List<Integer> { (total(result, motion) == 0) == (total(terms, motion) == 0) }

  var common = big.Nat.zero()
  for each in terms {
    common = common.gcd(each.factor.magnitude)
    if common.to_u64() == 1 { return terms }
  }

  divisor = common.to_integer()
  if divisor.is_zero() { return terms }
  var divided = List<Term>()
  for at, each in terms {
    invariant every motion: List<Integer> {
      total(divided, motion) * divisor.value() == total(terms[..at], motion)
    }

    divided.push(Term { ..each, factor: ratio.divide_exactly(each.factor, divisor) })
  }

  divided
}

pub fn scaled(terms: [Term], scale: Integer) -> List<Term> {
  claim every motion: List<Integer> {
    total(result, motion) == total(terms, motion) * scale.value()
  }

  var products = List<Term>()
  for at, each in terms {
    invariant every motion: List<Integer> {
      total(products, motion) == total(terms[..at], motion) * scale.value()
    }

    products.push(Term { ..each, factor: each.factor.mul(scale) })
  }

  products
}

pub fn Equation.factor_of(self, unknown: Int) -> Integer {
  @terms.first_where(each => each.unknown == unknown)?.factor else Integer.from_int(0)
}

pub fn Equation.has(self, unknown: Int) -> Bool { @terms.any(each => each.unknown == unknown) }

pub fn Equation.parts(self) -> List<Int> {
  @terms.filter_map(each => if each.unknown >= 0 { some(each.unknown) } else { none })
}

pub fn Equation.tagged(self, tag: Size) -> Equation { Equation.of(@terms + [term(-1 - tag, 1)]) }

// Each tag, with how much of its equation went into this one.
pub fn Equation.tags(self) -> List<(Size, Integer)> {
  @terms.filter_map(each => Size.of(-1 - each.unknown).map(tag => (tag, each.factor)))
}

// Takes away enough of the other equation to get rid of an unknown that they both have.
pub fn Equation.without(self, unknown: Int, other: Equation) -> Equation {
  claim every motion: List<Integer> {
    if @holds(motion) and other.holds(motion) { result.holds(motion) }
  }

  Equation.of(
    scaled(@terms, other.factor_of(unknown)) + scaled(other.terms, @factor_of(unknown).neg())
  )
}

pub fn Equation.is_met_by(self, speeds: [Integer]) -> Bool {
  claim result == @holds(speeds)

  var sum = Integer.from_int(0)
  for at, each in @terms {
    invariant sum.value() == total(@terms[..at], speeds)

    if speeds.get(each.unknown) is some(speed) { sum = sum.add(each.factor.mul(speed)) }
  }

  sum.is_zero()
}

// Equations that are each solved for a part of their own, in terms of lower ones and the input. So
// one is solved for the input only if it can't turn.
pub type System { pub readonly input: Int, solved: Map<Int, Equation> }

pub spec fn System.holds(self, motion: [Integer]) -> Bool {
  every _, equation in @solved { equation.holds(motion) }
}

pub spec fn all_hold(equations: [Equation], motion: [Integer]) -> Bool {
  every equation in equations { equation.holds(motion) }
}

pub fn System.of(input: Int, equations: [Equation]) -> System {
  claim result.input == input
  claim every motion: List<Integer> {
    if all_hold(equations, motion) { result.holds(motion) }
  }

  var system = System { input, solved: Map() }
  for equation in equations { system.add(equation) }

  // This saves each later question from following a long chain of parts.
  for part in system.solved.keys().sorted() {
    system.add(system.solved.swap_remove(part) else panic("it was solved"))
  }

  system
}

// Returns what an equation still says about the parts that the system leaves open.
pub fn System.reduce(self, take equation: Equation) -> Equation {
  claim every motion: List<Integer> {
    if @holds(motion) and equation.holds(motion) { result.holds(motion) }
  }

  var rest = equation
  while rest.terms.last_where(each => @solved.has(each.unknown))?.unknown is some(part) {
    rest = rest.without(part, @solved[part])
  }

  rest
}

pub fn System.add(edit self, take equation: Equation) {
  claim @input == old @input
  claim every motion: List<Integer> {
    if (old self).holds(motion) and equation.holds(motion) { @holds(motion) }
  }

  rest = @reduce(equation)
  part = rest.parts().max_by(each => (each != @input, each)) else return
  @solved[part] = rest
}

// The equation that stops the input, if one does.
pub fn System.stall(self) -> Equation? { @solved.get(@input) }

// What the equations say of one part. Its turns are for each turn of the input.
pub type Fate = held | turns(Ratio) | free

pub spec fn Fate.fits(self, input: Int, part: Int, motion: [Integer]) -> Bool {
  match self {
    :held => laws.speed(motion, part) == 0
    :turns(turns) => laws.has_ratio(motion, input, part, turns)
    :free => true
  }
}

// The system is as `System.of` made it, with no tags.
pub fn System.fate_of(self, part: Int) -> Fate {
  claim every motion: List<Integer> {
    if @holds(motion) { result.fits(@input, part, motion) }
  }

  equation = @solved.get(part) else return if part == @input { :turns(Ratio.one()) } else { :free }
  match equation.terms {
    [only] if only.unknown == part and not only.factor.is_zero() => :held
    [a, b] if a.unknown == part and b.unknown == @input =>
      :turns(Ratio.of(b.factor.neg(), a.factor))
    [a, b] if b.unknown == part and a.unknown == @input =>
      :turns(Ratio.of(a.factor.neg(), b.factor))
    else => :free
  }
}

// Whole speeds for this many parts, with the input turning and all that's left open standing still.
// The system is as `System.of` made it, and has no stall.
pub fn System.example(self, count: Int) -> List<Integer> {
  var input_speed = Integer.from_int(1)
  for part, equation in @solved {
    input_speed = input_speed.mul(Ratio.of(input_speed, equation.factor_of(part)).bottom)
  }

  List.filled_by(count, part => if @solved.get(part) is some(equation) {
    ratio.divide_exactly(
      equation.factor_of(@input).mul(input_speed).neg(),
      equation.factor_of(part),
    )
  } else if part == @input {
    copy input_speed
  } else {
    Integer.from_int(0)
  })
}
