# Gearbox stick diagrams

`gearbox` reads a list of shafts, gears, planetary sets, clutches and brakes, finds an arrangement for
them, and draws it as a stick diagram in SVG. The sheet has one more copy for each speed, which
highlights the route from input to output, shows which way each gear turns, and gives the exact ratio.

    stet build -o tmp/gearbox

    tmp/gearbox examples/five-speed.box -o five-speed.svg     # every speed
    tmp/gearbox examples/dual-clutch.box -s 2 -s R > two.svg  # just these speeds
    tmp/gearbox examples/lathe-feed.box --table               # the ratios, as text
    tmp/gearbox examples/five-speed.box -t -e C1 -e C4        # try a clutch combination
    tmp/gearbox examples/simpson.box -o simpson.svg           # an automatic
    tmp/gearbox examples/transaxle.box -o transaxle.svg       # gears in a given order

With no file, it reads standard input. It exits with 1 for a gearbox that has a mistake or that it
can't arrange, 2 for a bad option or a file that can't be read, and 3 if it can't write the output.

## Describing a gearbox

    title Two speeds
    shaft engine
    shaft main with engine    # on the same axis
    shaft lay
    input engine
    output main

    gear head 20 on engine
    gear drive 30 on lay
    mesh head drive

    gear small 15 on lay
    gear large 35 loose on main
    mesh small large

    clutch low large          # locks a loose gear to its shaft
    clutch direct engine main # locks two shafts on one axis together

| Line | Meaning |
|-|-|
| `shaft NAME` | A shaft on an axis of its own. |
| `shaft NAME with SHAFT` | It shares that shaft's axis. The program stands them end to end, or makes one hollow where that's needed or much tidier. |
| `shaft NAME around SHAFT` | It's hollow, and surrounds that shaft. Another shaft comes between them only if the program finds no arrangement without that. |
| `input SHAFT`, `output SHAFT` | Where the power enters and leaves. Both are required. |
| `gear NAME TEETH [loose] on SHAFT` | A gear that's fixed to the shaft, or spins freely on it. |
| `mesh GEAR GEAR...` | Each gear meshes with the next. |
| `planetary NAME sun TEETH on SHAFT ring TEETH on SHAFT carrier on SHAFT` | A planetary set. Its three shafts are different and share an axis, and its ring has more teeth than its sun. With S and R teeth, S × sun + R × ring = (S + R) × carrier. |
| `clutch NAME GEAR`, `clutch NAME SHAFT SHAFT` | As above. |
| `brake NAME SHAFT` | It holds the shaft still when it's engaged, and goes wherever a clutch does. |
| `speed NAME [CLUTCH...]` | A combination to draw. With no such lines, every combination that gives a ratio with no clutch or brake to spare is found. |
| `order GEAR GEAR...` | The sheet shows these gears from left to right. They may be on different shafts, and needn't be neighbors. There may be several such lines, which mustn't go against each other. |
| `title TEXT` | The sheet's title. |

A name is one word, and is listed before it's used. `#` begins a comment. In a title's text, it does so
only if a blank or the line's end follows it, so `title Box #2 # draft` gives "Box #2".

A ratio is the input's turns for each turn of the output, and is negative if they turn opposite ways.
The example's are 7/2 and 1. Gears are drawn in proportion to their mates where there's room, and
not to scale. Two that mesh but can't touch on a flat page, as with three axes in a triangle, are
lined up and tied with a dashed line.

Which of the found speeds are forward and which are reverse is a guess, from the ways that they turn
the output and the meshes that they pass through. Adding a final drive can swap them. `speed` lines
settle it, since those speeds keep the names that you give them.

A combination with no ratio is LOCKED if its meshes and clutches jam or the input can't turn, held if
the output can't turn, and otherwise neutral. Rings and carriers are joined to their shafts by discs
and drums. Where no arrangement is found without a crossing, the drum's line is broken there, as it is
once in examples/eight.box. A gear that reaches only one of a drum's two lines leaves the other whole.

An order changes only the picture, and comes before tidiness: it's kept even if that takes longer
shafts, a dashed tie or a broken drum. But gears that mesh still line up, no hollow shaft buries a
gear, the input stays to the left of the gears on its axis, and the output stays to one side of those on
its own. If that leaves no way to keep an order, the sheet is refused with the reason, and `--table`
still works. If only the place of IN or OUT is in the way, the message says which, and putting it on
another shaft may help.

## How far you can trust it

**Proved,** for every gearbox with no set or brake, and every clutch combination for which the program gives an answer:
- However the gearbox turns, its input and output have exactly the ratio that's worked out, sign included.
- A ratio's decimal never reads as zero. That its digits are the right ones is only tested.
- A combination is found to be locked just when there's no way for all its shafts and gears to turn.
- Otherwise it's found to be in neutral just when the input's speed doesn't settle the output's.
- Each gear, and the input and the output, is given the direction that the input turns it in. It's given none just when it's free of the input, or the gearbox is locked.
- The route to highlight is made of meshes, fixed gears and engaged clutches. Where there's a ratio, it's all the shortest ways from input to output and nothing else, and it would give that ratio by itself. A longer way is left out, even if it shares the load.
- In neutral there's no route. In a lock, the route would jam by itself.

**Proved,** for every gearbox with a set or a brake:
- Every ratio and direction that's given follows from the meshes, the engaged clutches and brakes, and the sets' laws. A braked shaft is never given a direction.
- A part or an output that's found to be held really can't turn, and nor can an input that's found to be stopped.
- It's found to jam just when its ordinary meshes and clutches would jam by themselves. Picking those clutches out from among the brakes is only tested.

For those gearboxes, it's checked on every call that the input really can turn unless it's said to be
locked. It's only tested that nothing held is missed, and that a part with no direction, or an output
in neutral, is really free.

Those proofs begin once the description has been read, and stop before the table or the picture is
written. They rest on a few checks that the program makes on every call: that a route really leads to
its end, that a fraction reduces exactly, and that the two speeds which a lock names differ. It would
stop with a panic if one failed.
src/motion.stet, src/routes.stet and src/laws.stet define their terms.

**Checked on every run,** before anything is drawn: meshing gears line up, and others don't touch. The
gears of each `order` line run from left to right. Hollow shafts nest and bury no gear or clutch, and
no gear cuts another shaft. No shaft but the input or the output lies wholly beyond a flange on its
axis. With sets or brakes, the lines of each sun, ring, carrier, brake and clutch drum begin on its own
shaft, and touch no gear, no other set, and nothing of another shaft. The same goes for a drum that's
broken for an order. src/rules.stet states these rules for the space that each part is given. It's
proved that the check passes just the layouts that keep them, and that no sheet is drawn from any
other. It isn't proved that the program's layouts always pass, and it would panic on one that didn't.

**Only tested:**
- Reading the description.
- Finding the speeds, which of them are reverse, and that ratios are in lowest terms.
- That an order never changes the table, is called impossible only if it can't be kept, and is blamed on the right flange.
- That an arrangement is found when there is one, passes the check and is tidy.
- That each of a drum's lines is broken only where something passes through it. The search tries to avoid crossings, but may leave one that isn't needed.
- That a lock names the right part and speeds, and that its route has nothing to spare.
- With sets or brakes, what carries the power, which stretches of shaft have no torque, and what stops the input.
- Turning all this into text and SVG. That includes the arrows, the colors, the bold stretches of shaft, the dashed ties, and keeping each part inside its space.

The motion is compared with a solver of equations, and the searches with trying everything, on random
gearboxes. A refusal to nest the shafts is compared with a model that tries every nesting, on small
ones. test/pictures.py, which needs Python 3.10 or later, reads back the SVG of the examples and of
some 400 random gearboxes. In every copy it compares the ratio or lock, the arrows, the clutches and
the highlighting with a model of its own. In each sheet's first three it measures the gears, shafts,
flanges and ties too. test/automatics.py does the like for the automatics and 80 random gearboxes with
sets: it follows every line from its shaft, and checks the answers, the arrows, what's held, and that
no set that's needed is left unlit. test/orders.py puts some 100 gearboxes with `order` lines through
the same checks, and measures the order in every copy. test/drums.py puts gears of every size under
drums, and looks for what passes through each gap. test/stretches.py compares the bold stretches of
some 50 gearboxes with sets against a model that saws each shaft through.

Real gearboxes take a moment, and a chain of 1,000 shafts about a second. An automatic with five sets
and eight clutches and brakes takes two or three. It may have a crossing that a longer search would
avoid, and there's no warning of that. Finding the speeds can be slow if a set's member also drives a
long branch that leads nowhere. The search for an arrangement may give up on dozens of hollow shafts
tangled together, or on as few as six if clutches join most pairs of them, or on a dozen with an order
that's hard or impossible to keep. It says so, and `--effort N` gives it longer. An order that needs a
broken drum takes a few seconds.
