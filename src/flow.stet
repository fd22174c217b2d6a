// What a gearbox does with some of its clutches and brakes engaged, which drive.stet works out.
import ./gearbox { Gearbox }
import ./linkage { Joint }
import ./ratio { Ratio }

// Two different speeds that are demanded of one part, in turns for each turn of `driver`.
pub data Conflict { part: Int, driver: Int, first: Ratio, second: Ratio }

// A ratio is the input's turns for each turn of the output, and is negative if they're opposed.
pub type Verdict =
  | drives(Ratio)
  | neutral
  | locked(Conflict)
  | stalled  // Sets or brakes keep the input from turning,
  | held     // or the output.

pub data Flow {
  verdict: Verdict,
  route: List<Joint>,   // What carries the power, or in a locked gearbox, what stops it.
  turns: List<Ratio?>,  // Each part's turns for one of the input, or none if it isn't driven.
  held: List<Bool>,     // Whether each part is held still, which takes a set or a brake.
}

// Whether the route begins at the input, which a jam elsewhere doesn't.
pub fn Flow.loads_input(self, box: Gearbox) -> Bool {
  match @verdict {
    :drives(_) | :stalled => true
    :locked(conflict) => conflict.driver == box.input
    :neutral | :held => false
  }
}
