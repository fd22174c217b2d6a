// Lists of indexes, which stand for an order of the items in some other list.

// Returns 0, 1, 2 and so on, up to just below `count`.
pub fn counting(count: Size) -> List<Size> { List.filled_by(count, index => Size(index)) }

// Returns where each index is in an order that has them all.
pub fn positions_in(order: [Size]) -> List<Size> {
  var positions = counting(order.size)
  for position, item in order { positions[item] = position }
  positions
}

expect counting(3) == [0, 1, 2] and positions_in([2, 0, 1]) == [1, 2, 0]
