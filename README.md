# Gearbox stick diagrams

`gearbox` is a command for people who design gearboxes. You list the shafts, gears, planetary sets,
clutches and brakes, and it finds an arrangement for them and draws it as a stick diagram in SVG. The
sheet has one more copy of the diagram for each speed. That copy highlights the route from input to
output, shows which way each gear turns, and gives the exact ratio.

## Running it

Save this description as `two.box`.

    title Two speeds
    shaft engine
    shaft main with engine    # on the same axis
    shaft lay
    input engine
    output main

    gear head 20 on engine
    gear drive 30 on lay
    mesh head drive

    gear small 15 on lay
    gear large 35 loose on main
    mesh small large

    clutch low large          # locks a loose gear to its shaft
    clutch direct engine main # locks two shafts on one axis together

Build the program with `stet build -o tmp/gearbox`, and then draw the sheet.

    $ tmp/gearbox two.box -o two.svg

That prints nothing. Open `two.svg` in a browser to see the arrangement and its two speeds. To get the
ratios as text, ask for the table.

    $ tmp/gearbox two.box --table
    speed  clutches  ratio            result
    1      low       7/2 (3.500 : 1)  the output turns with the input
    2      direct    1 (1.000 : 1)    the output turns with the input

You can also try any combination of clutches, by engaging each with `-e`.

    $ tmp/gearbox two.box --table -e low -e direct
    speed  clutches      ratio   result
    trial  low + direct  LOCKED  main would make both 2/7 and 1 turns for each turn of engine

`-s NAME` shows just the speeds that you name, and `--help` lists the other options. With no file, the
program reads standard input, and with no `-o`, it prints the sheet. There are larger gearboxes in
examples/, such as a five-speed, a dual clutch and two automatics.

| Exit code | Meaning |
|-|-|
| 0 | The sheet or the table was written. |
| 1 | The description has a mistake, or the gearbox can't be arranged. |
| 2 | An option is wrong, or the file can't be read. |
| 3 | The output can't be written. |

## Describing a gearbox

| Line | Meaning |
|-|-|
| `shaft NAME` | A shaft on an axis of its own. |
| `shaft NAME with SHAFT` | It shares that shaft's axis. The program stands them end to end, or makes one hollow where that's needed or much tidier. |
| `shaft NAME around SHAFT` | It's hollow, and surrounds that shaft. Another shaft comes between them only if the program finds no arrangement without that. |
| `input SHAFT`, `output SHAFT` | Where the power enters and leaves. Both are required. |
| `gear NAME TEETH [loose] on SHAFT` | A gear that's fixed to the shaft, or spins freely on it. |
| `mesh GEAR GEAR...` | Each gear meshes with the next. |
| `planetary NAME sun TEETH on SHAFT ring TEETH on SHAFT carrier on SHAFT` | A planetary set. Its three shafts are different and share an axis, and its ring has more teeth than its sun. With S and R teeth, S × sun + R × ring = (S + R) × carrier. |
| `clutch NAME GEAR`, `clutch NAME SHAFT SHAFT` | It locks a loose gear to its shaft, or two shafts on one axis together. |
| `brake NAME SHAFT` | It holds the shaft still when it's engaged, and goes wherever a clutch does. |
| `speed NAME [CLUTCH...]` | A combination to draw. With no such lines, every combination that gives a ratio with no clutch or brake to spare is found. |
| `order GEAR GEAR...` | The sheet shows these gears from left to right. They may be on different shafts, and needn't be neighbors. There may be several such lines, which mustn't go against each other. |
| `title TEXT` | The sheet's title. |

A name is one word, and is listed before it's used. `#` begins a comment. In a title's text, it does so
only if a blank or the line's end follows it, so `title Box #2 # draft` gives "Box #2".

## Reading the answer

A ratio is the input's turns for each turn of the output, and is negative if they turn opposite ways.
A combination with no ratio is LOCKED if its meshes and clutches jam or the input can't turn. Otherwise
it's held if the output can't turn, and neutral if the input doesn't settle the output's speed.

Gears are drawn in proportion to their mates where there's room, and not to scale. Two that mesh touch
wherever the program finds room. Where it doesn't, as with three axes in a triangle, they're lined up
and tied with a dashed line. Rings and carriers are joined to their shafts by discs and drums, and a
gap in a drum's line means that something crosses there without touching it.

The input's flange, IN, is to the left of all the gears, clutches, sets and brakes on its axis. The
output's flange, OUT, is to one side of all those on its own.

## Limits

- **Forward is a guess.** The program tells forward speeds from reverse ones by the ways that they
  turn the output and the meshes that they pass through, so adding a final drive can swap them.
  `speed` lines settle it, since those speeds keep the names that you give them.
- **Gears are simple.** Outside planetary sets, all gears are external and all axes are parallel and
  fixed, so there are no bevels. A set is a simple one, and its planets' teeth aren't given.
- **Some gearboxes can't be drawn flat,** though `--table` still works for them. Two gears on one axis
  can't be joined through meshes, since they can't both line up, so list a wide idler as two gears on
  one shaft. Some shafts can't be nested, with or without a set, as when each of three on one axis
  meshes with each of three on another.
- **Some orders can't be kept.** An order comes before tidiness, and is kept even if that takes longer
  shafts, a dashed tie or a broken drum. But gears that mesh still line up, no hollow shaft buries a
  gear, and IN and OUT keep their places. If that leaves no way, just the sheet is refused, with the
  reason. If the message blames IN or OUT, putting that on another shaft may help.
- **The search may give up.** That can happen with dozens of hollow shafts tangled together, with six
  if clutches join most pairs of them, or with a dozen and a hard order. The program says so, and
  `--effort N` gives it longer. It may also leave a crossing that a longer search would avoid, and it
  doesn't warn of that.
- **It finds at most 1,000 speeds,** and refuses a gearbox with more unless `--max-speeds` allows them.
  Listed speeds have no limit.
- **Some gearboxes take a while.** Most take a moment, but a large automatic, an order that needs a
  broken drum or a chain of 1,000 shafts can take a few seconds. Finding the speeds can be slow if a
  set's member also drives a long branch that leads nowhere.

## What is proved, and what is only tested

The proofs cover the work between reading the description and writing the answer. They hold whenever
the program answers. It also checks a few steps of its own on every call, and stops with a panic if one
fails.

For a gearbox with no set or brake, these are **proved:**
- Each ratio is exact, and has the right sign.
- A combination is locked just when there's no way for all its shafts and gears to turn. Otherwise it's
  neutral just when the input's speed doesn't settle the output's.
- Unless it's locked, each part that the input drives gets the right direction, and no other gets one.
- The route of a speed with a ratio is all the shortest ways from input to output, and nothing else.
  Neutral has no route, and the route of a lock would jam by itself.

For a gearbox with a set or a brake, less is **proved:**
- Each ratio and direction that's given is right, and a braked shaft never gets a direction.
- Whatever is found to be held really can't turn, and nor can an input that's found to be stopped.
  That any other input can turn, unless there's a jam, is checked on every call.
- Its ordinary meshes and clutches are found to jam just when they would by themselves. Picking those
  clutches out from among the brakes is only tested.

For every gearbox, it's **proved** that no ratio's decimal reads as zero.

The layout is **checked on every run,** and it's proved that no sheet is drawn from one that breaks these
rules. Gears that mesh line up, others don't touch, and each order is kept. Hollow shafts nest and bury
nothing, no gear cuts another shaft, and no other shaft lies wholly beyond IN or OUT. Each sun, ring,
carrier and brake is joined to its own shaft, and touches no other shaft.

The rest is **only tested:**
- The description is read correctly, and the speeds are found and named correctly.
- Ratios are in lowest terms, their decimals have the right digits, and a lock names the right conflict.
- With sets or brakes, no held part is missed, whatever has no direction is really free, and the
  right parts and stretches of shaft are highlighted.
- An arrangement is found when there is one, passes the check and is tidy, and a refusal gives the right
  reason.
- An order never changes the table, and a drum's line is broken only where something passes through it.
- The text and the SVG show what was worked out, with each part in its place and the right arrows, colors
  and dashed ties.

## Working on it

`stet prove` proves the claims, whose terms are defined in src/motion.stet, src/routes.stet,
src/laws.stet and src/rules.stet. `stet test` runs the tests in src/, which compare the program with
slow, plain models on random gearboxes. With `--scripts` it also runs each file directly in test/. Those
read back what the built program draws, share the code in test/helpers/, and need Python 3.10 or later.
NOTES.md has the rules that must always hold, and the smaller ones that aren't given here.
