type Item = Size where it < 5

// Tries every way of ranking the items.
fn can_all_hold(lists: [List<Size>]) -> Bool {
  for code in 0..5.pow(5) {
    ranks = List.filled_by(5, item => code / 5.pow(item) % 5)
    if lists.all(list => is_rising(list.map(item => ranks[item]))) { return true }
  }

  false
}

fn is_rising(ranks: [Int]) -> Bool { ranks.is_sorted() and Set.of(ranks).size == ranks.size }

test "a list is refused just when it and those before it can't all hold" (
  drawn: [(Item, Item, Item?); 5],
) {
  var precedence = Precedence.new(), kept = List<List<Size>>()
  for (a, b, c) in drawn {
    var list: List<Size> = [a, b]
    if c is some(third) { list.push(third) }
    precedence.add(list) catch clash {
      expect clash.left < clash.right
      expect not can_all_hold(kept + [[list[clash.left], list[clash.right]]])
      continue
    }

    kept.push(list)
  }

  expect can_all_hold(kept)
}

test "a clash is found through several lists, and between items that aren't neighbors" {
  var precedence = Precedence.new()
  precedence.add([0, 1, 2])
  precedence.add([1, 3])
  precedence.add([3, 2])
  expect precedence.add([5, 3, 4, 0]) fails Clash { left: 1, right: 3 }
}
