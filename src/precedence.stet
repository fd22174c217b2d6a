// Finds where one list of things from left to right goes against the lists before it.

pub type Precedence { next: Map<Size, List<Size>> = Map() }

// Two positions in a list, whose items can't be on these sides of each other.
pub data Clash { left: Size, right: Size }

pub fn Precedence.new() -> Precedence { Precedence {} }

// Fails if an item is in the list twice, or is already to the right of one that follows it here.
pub fn Precedence.add(edit self, items: [Size]) {
  // Each thing that's to the right of a later item, with that item's position.
  var behind = Map<Size, Size>()
  for at, item in reverse items {
    if behind.get(item) is some(later) { fail Clash { left: at, right: later } }
    var waiting: List<Size> = [item]
    while waiting.pop() is some(reached) {
      if behind.has(reached) { continue }
      behind[reached] = at
      if @next.get(reached) is some(following) { waiting.extend(following) }
    }
  }

  for at in 1..items.size { @next.get_or_insert(items[at - 1], []).push(items[at]) }
}
