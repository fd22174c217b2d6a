# Notes

## Open questions about the spec
None.

## Rules that must always hold
1. Gears that mesh line up.
2. Gears that don't mesh never touch.
3. A hollow shaft surrounds a longer one on its axis, and never buries a gear or a clutch of the shaft inside it. No gear cuts through another shaft.
4. A ratio is the exact fraction that the tooth counts give, with the right direction.
5. A clutch combination is marked as locked if it demands two speeds of one shaft or gear, and only then.
6. The highlighted route is the one that carries the power, and nothing else is highlighted.
7. Of two found speeds that turn the output opposite ways, in a gearbox with no others, the one through more meshes is R.
8. No ratio's decimal reads as zero.
9. No shaft but the input or the output lies wholly beyond a flange on its axis.

## Other rules
- Where several routes agree on the ratio, all those with the fewest joints are highlighted, as with twin countershafts. Longer ones are drawn as idling, even a twin that's made in two clutched pieces and shares the load.
- A jam is locked even if the input doesn't reach it, or it's among loose gears.
- A locked copy shows one conflict, even if there are more. One that stops the input comes first.
- A file may list its speeds, which keep their names and order. If it lists none, they're found.
- The designer may choose which shaft is hollow (`around`), or leave that to the program (`with`).
- A clutch may join two shafts on one axis, as well as a loose gear and its shaft.
- Found speeds are numbered from the lowest gear up. Forward is the way that most of them turn the output, and in a tie, the way whose speeds pass through fewer meshes in all. Each counts the fewest meshes on any one way from input to output, so twin countershafts count once, and a direct drive counts none. If that's a tie too, forward is with the input. Locked speeds take no part in this. The rest are R, or R1, R2 and so on. In a gearbox that's always jammed, they're X, or X1, X2 and so on.
- A ratio's decimal has three places, with halves rounded to even. Where those would all be zeros, it has three significant digits and no exponent, as in 0.000278 or -0.000200.
- The number of speeds can double with each stage, so finding more than 1,000 is refused unless `--max-speeds` allows it. Listed speeds have no limit.
- `--engage` shows its combination as the speed "trial", and leaves out the others unless `--speed` names them.
- The input is to the left of all the gears and clutches on its axis. The output is to one side of all those on its own, and preferably the right.
- Beyond IN means to its left. Beyond OUT means away from the gears and clutches on its axis, or to its right if there are none. A shaft with no gear or clutch stands between the others or is hollow around one, and never gets a gearbox refused for rule 9. A core may stick out past the flange of a sleeve around it.
- Gears that mesh touch wherever the program finds room, and are otherwise tied by a dashed line. Dashed ties never run along each other, though they may cross.
- A gear that meshes with two on one axis isn't drawn, nor are any two gears on one axis that are joined through meshes, since they can't both line up. List a wide idler as two gears on one shaft. `--table` works for any gearbox, even one that can't be drawn.
- All gears are external and all axes are parallel and fixed: there are no planetary sets, bevels or brakes.
- Two clutches that lock the same parts, and a mesh that's listed twice, are mistakes.
- The search may give up on a tangle of hollow shafts. It says so, and `--effort` gives it longer.
- The same description and options always give the same picture.
- `--out` never replaces a file that holds just the description that was read, however that arrived, so an exact copy is refused too. It leaves an old file alone if the run fails.
