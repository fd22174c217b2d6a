# Notes

## Open questions about the spec
None.

## Rules that must always hold
1. Gears that mesh line up.
2. Gears that don't mesh never touch.
3. A hollow shaft surrounds a longer one on its axis, and never buries a gear, a clutch, a brake or a set's member of the shaft inside it. No gear cuts through another shaft.
4. A ratio is the exact fraction that the tooth counts give, with the right direction.
5. A combination is marked as locked if its ordinary meshes and clutches demand two speeds of one shaft or gear, or if the input can't turn, and only then.
6. The highlighted route is the one that carries the power, and nothing else is highlighted. That's both branches where it splits, except that a longer twin route is drawn as idling. It's no set that only idles, and no stretch of shaft that can't have torque in it.
7. Of two found speeds that turn the output opposite ways, in a gearbox with no others, the one through more meshes is R.
8. No ratio's decimal reads as zero.
9. No shaft but the input or the output lies wholly beyond a flange on its axis.
10. In every ratio and arrow, each set obeys its law and each braked shaft stands still.
11. The picture joins each sun, ring, carrier and brake to its own shaft, and to no other. Lines of different shafts never touch.
12. A gearbox with no set, brake or `order` line gets the same table and, apart from the key, the same diagrams as before there were any.
13. Every sheet that's drawn shows the gears of each `order` line from left to right.
14. An `order` line with no mistake never changes the table, nor which gears and clutches carry the power.
15. A description with no `order` line gets the same table and the same sheet as before there were any, apart from a title with a `#` in it, and what rules 6 and 16 say of stretches and gaps.
16. Each of a drum's two lines is whole, except where a gear, a disc or a dashed tie passes through that very line.

## Other rules
- Where several routes agree on the ratio, all those with the fewest joints are highlighted, as with twin countershafts. Longer ones are drawn as idling, even a twin that's made in two clutched pieces and shares the load. With sets, the routes through the fewest sets come first, so a set that agrees with an ordinary route is drawn as idling.
- A shaft is bold from the first place where the route meets it to the last. In a speed with a ratio, that leaves out each stretch that has no torque however the load is shared, so a shaft may have several bold stretches.
- The answer is the first that fits of these: ordinary meshes and clutches jam (LOCKED), the input can't turn (LOCKED), the output can't turn (held), the input doesn't settle the output (neutral), and the ratio.
- Whatever can't turn is drawn as held, with no arrow, even if it takes the reaction. In a locked copy that goes for all that isn't marked as locked. Nothing carries power to an output that's held.
- A sun, ring or carrier has an arrow just when the input settles its speed and it turns.
- A jam is locked even if the input doesn't reach it, or it's among loose gears.
- A locked copy shows one conflict, even if there are more. One that stops the input comes first. Where sets or brakes stop the input, it shows parts that are enough to do that, with none to spare.
- A file may list its speeds, which keep their names and order. If it lists none, they're found: the combinations that give a ratio with no clutch or brake to spare.
- The designer may choose which shaft is hollow (`around`), or leave that to the program (`with`).
- A clutch may join two shafts on one axis, as well as a loose gear and its shaft.
- Found speeds are numbered from the lowest gear up. Forward is the way that most of them turn the output, and in a tie, the way whose speeds pass through fewer meshes in all. Each counts the fewest meshes on any one way from input to output, so twin countershafts count once, and a direct drive counts none. Passing through a set counts two, or none if its three shafts turn as one, and no way leads through a set that idles or a part that's held. If that's a tie too, forward is with the input. Locked speeds take no part in this. The rest are R, or R1, R2 and so on. In a gearbox that's always jammed, they're X, or X1, X2 and so on. One with a set or a brake that's locked with nothing engaged has just X, with no clutches.
- A ratio's decimal has three places, with halves rounded to even. Where those would all be zeros, it has three significant digits and no exponent, as in 0.000278 or -0.000200.
- The number of speeds can double with each stage, so finding more than 1,000 is refused unless `--max-speeds` allows it. Listed speeds have no limit.
- `--engage` shows its combination as the speed "trial", and leaves out the others unless `--speed` names them.
- The input is to the left of all the gears, clutches, sets and brakes on its axis. The output is to one side of all those on its own, and preferably the right. Neither gives up that place to keep an order.
- Beyond IN means to its left. Beyond OUT means away from those parts on its axis, or to its right if there are none. A shaft with none of them stands between the others or is hollow around one, and never gets a gearbox refused for rule 9. A core may stick out past the flange of a sleeve around it.
- Gears that mesh touch wherever the program finds room, and are otherwise tied by a dashed line. Dashed ties never run along each other, though they may cross.
- A gear that meshes with two on one axis isn't drawn, nor are any two gears on one axis that are joined through meshes, since they can't both line up. List a wide idler as two gears on one shaft. `--table` works for any gearbox, even one that can't be drawn.
- Outside planetary sets, all gears are external and all axes are parallel and fixed: there are no bevels. A set is a simple one, and its planets' teeth aren't given.
- In a gearbox with a set or a brake, a drum may reach over sets. Where no arrangement is found without a crossing, the drum's line is broken there, and the disc or the gear that crosses it is whole.
- A gear never ends within 4 pixels of a drum's line, unless a mate or a tie carries on from there. It's drawn a little smaller or larger, so that it either clears the line or passes through it. Its mates follow, or if they have no room to, it's tied to them.
- A gearbox whose ordinary gears can't be nested is refused, with or without a set, as when each of three shafts on one axis meshes with each of three on another.
- An order comes before tidiness. So a gearbox with an `order` line may have a broken drum even if it has no set or brake, but then only if no arrangement is found with whole drums, not even by stacking sleeves.
- Where only a flange's place rules an order out, the refusal names IN or OUT and its shaft. It names both if both would have to move, or if moving either would do. A gearbox that can't be nested in any order keeps the words about nesting, even if a flange is the cause.
- An `order` line goes against those above it only by the gears that they name. If they clash only because meshing gears line up, that's no mistake, and just the sheet is refused. So it is for any other order that no sheet can show.
- Two clutches that lock the same parts, two brakes on one shaft, and a mesh that's listed twice, are mistakes. Brakes share their names with the clutches, and sets have a list of their own.
- A control character before a line's first `#` is a mistake. One that's later in a title is shown as U+FFFD.
- The search may give up on a tangle of hollow shafts. It says so, and `--effort` gives it longer.
- The same description and options always give the same picture.
- `--out` never replaces a file that holds just the description that was read, however that arrived, so an exact copy is refused too. It leaves an old file alone if the run fails.
