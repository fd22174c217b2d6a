fn ratio(top: Int, bottom: Int) -> Ratio { Ratio.one().times(top, bottom) }

test "a fraction is in its lowest terms, with its sign on top" {
  expect ratio(86, -24).fraction() == "-43/12"
  expect ratio(-36, -12).fraction() == "3"
  expect ratio(-2, 6).fraction() == "-1/3"
}

test "a decimal is rounded to three places" {
  expect ratio(-43, 12).decimal() == "-3.583"
  expect ratio(2, 3).decimal() == "0.667"
  expect ratio(1, 100).decimal() == "0.010"
  expect ratio(120, 1).decimal() == "120.000"
}

test "three places of zeros give way to three significant digits, with halves rounded to even" {
  expect ratio(501, 1_000_000).decimal() == "0.001"
  expect ratio(1, 2000).decimal() == "0.000500"
  expect ratio(1245, 10_000_000).decimal() == "0.000124"
  expect ratio(-1255, 10_000_000).decimal() == "-0.000126"
  expect ratio(9994, 100_000_000).decimal() == "0.0000999"
  expect ratio(9995, 100_000_000).decimal() == "0.000100"
  expect ratio(1, 10_000).decimal() == "0.000100"

  var tiny = ratio(2, 3)
  for _ in 0..400 { tiny = tiny.times(1, 10) }
  expect tiny.decimal() == "0.{"0".repeat(400)}667"
}

test "a ratio stays exact beyond 64 bits" {
  var product = Ratio.one()
  for _ in 0..30 { product = product.times(10, 7) }
  expect product.fraction() == "1000000000000000000000000000000/22539340290692258087863249"

  for _ in 0..30 { product = product.times(7, 10) }
  expect product.equals(Ratio.one())
}

test "sizes are compared without signs" {
  expect ratio(-7, 2).is_larger_than(ratio(10, 3))
  expect not ratio(10, 3).is_larger_than(ratio(-7, 2))
  expect not ratio(3, 1).is_larger_than(ratio(-3, 1))
}
