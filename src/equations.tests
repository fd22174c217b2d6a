fn equation(terms: [(Int, Int)]) -> Equation {
  Equation.of(terms.map(((unknown, factor)) => term(unknown, factor)))
}

fn fates(system: System, count: Int) -> Text {
  List
    .filled_by(count, part => match system.fate_of(part) {
      :held => "held"
      :turns(turns) => turns.fraction()
      :free => "free"
    })
    .join(" ")
}

test "an equation's terms are collected, ordered and reduced" {
  expect equation([(2, 6), (0, 4), (1, 5), (2, 2), (1, -5)]).terms == [term(0, 1), term(2, 2)]
  expect equation([(1, 5), (1, -5)]).terms.is_empty()
}

test "a part is held, turned by the input or left free" {
  system = System.of(2, [
    equation([(2, 30), (0, 60), (1, -90)]),
    equation([(3, 1), (4, 1), (2, -1)]),
    equation([(0, 1)]),
  ])
  expect fates(system, 5) == "held 1/3 1 free free" and system.stall() is none
  expect system.example(5).map(speed => "{speed}") == ["0", "1", "3", "0", "3"]
}

test "tags show which equations stop the input" {
  rows = [[(0, 1), (1, -1)], [(2, 1)], [(1, 2), (0, -2)], [(1, 1)]].map(terms => equation(terms))
  system = System.of(0, List.filled_by(rows.size, at => rows[at].tagged(at)))
  expect system.stall() is some(stall) and stall.tags().map(((tag, _)) => tag) == [3, 0]
}

test "the example meets any equations that let the input turn" (rows: List<[i8; 6]>, input: u8) {
  all = rows.first_items(5).map(row => Equation.of(List.filled_by(6, at => term(at, row[at] % 4))))
  system = System.of(input % 6, all)
  if system.stall() is not none { return }
  speeds = system.example(6)
  expect all.all(each => each.is_met_by(speeds)) and not speeds[input % 6].is_zero()
}
