// Chooses an order for the axes from top to bottom, and for the stations from left to right. The
// search finds one that can be built, and the annealing then tidies it.
import ./annealing { tidy }
import ./costs { Scoring, stray_shaft }
import ./drums { DrumStyle }
import ./flanges
import ./gearbox { Gearbox }
import ./indexes { counting, positions_in }
import ./nesting { Fit, Nesting, Span }
import ./search
import ./stations { Station }

pub data Arrangement {
  rows: List<Size>,         // Each axis's row, counted from the top.
  stations: List<Station>,  // From left to right.
  spans: List<Span>,        // For each shaft.
  drum_style: DrumStyle,
}

// The result is always one that can be built, but it isn't always the tidiest. It has the first
// style of drum, and with that the first fit, for which an arrangement is found.
pub fn arrange(box: Gearbox, effort: u16) -> Arrangement {
  all = stations.list(box)
  var last_reason: search.NoOrder? = none
  for drum_style in drums.styles_for(box) {
    for fit in nesting.fits_for(box) {
      return arrange_with(box, all, fit, drum_style, effort) catch reason {
        last_reason = reason
        continue
      }
    }
  }

  fail last_reason else panic("there's always a style and a fit to try")
}

fn arrange_with(
  box: Gearbox,
  all: [Station],
  fit: Fit,
  drum_style: DrumStyle,
  effort: u16,
) -> Arrangement {
  empty = Nesting.new(box, all, fit, drum_style)
  listed = counting(all.size)
  order = if empty.spans_for(box, all, listed) is none {
    search.buildable_order(box, all, empty, search.work_for(effort))
  } else {
    listed
  }

  // Strays are dealt with last, so that the rule against them changes only the pictures that would
  // break it, and never gets a gearbox refused. Tucking them in always works, but may stack
  // sleeves.
  var best =
    tidy(box, all, Scoring { empty, stray_cost: 0 }, counting(box.axis_count), order, effort)
  if best.strays > 0 {
    best = tidy(box, all, Scoring { empty, stray_cost: stray_shaft }, best.axes, best.order, effort)
  }

  if best.strays > 0 {
    stacked = Scoring {
      empty: Nesting.new(box, all, :stacked, drum_style),
      stray_cost: stray_shaft,
    }

    best = tidy(box, all, stacked, best.axes, flanges.tuck_in(box, all, best.order), effort)
  }

  Arrangement {
    rows: positions_in(best.axes),
    stations: best.order.map(index => all[index]),
    spans: best.spans,
    drum_style,
  }
}
