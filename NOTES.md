# Notes

## Open questions about the spec
None.

## Rules that must always hold
Comments in src/ and test/ cite these by number.

1. Gears that mesh line up.
2. Gears that don't mesh never touch.
3. A hollow shaft surrounds a longer one on its axis, and never buries a gear, a clutch, a brake or a set's member of the shaft inside it. No gear cuts through another shaft.
4. A ratio is the exact fraction that the tooth counts give, with the right direction.
5. A combination is marked as locked if its ordinary meshes and clutches demand two speeds of one shaft or gear, or if the input can't turn, and only then. A jam counts even if the input doesn't reach it, or it's among loose gears.
6. The highlighted route is the one that carries the power, and nothing else is highlighted.
   - Where the power splits, that's both branches. It's never a set that only idles.
   - Where several routes agree on the ratio, it's those through the fewest sets, and of those all that have the fewest joints, as with twin countershafts. The others are drawn as idling, even a twin that's made in two clutched pieces and shares the load.
   - A shaft is bold from the first place where the route meets it to the last. In a speed with a ratio, that leaves out each stretch that has no torque however the load is shared, so a shaft may have several bold stretches.
7. Of two found speeds that turn the output opposite ways, in a gearbox with no others, the one through more meshes is R.
8. No ratio's decimal reads as zero. It has three places, with halves rounded to even. Where those would all be zeros, it has three significant digits and no exponent, as in 0.000278 or -0.000200.
9. No shaft but the input or the output lies wholly beyond a flange on its axis.
   - Beyond IN means to its left. Beyond OUT means away from the gears, clutches, sets and brakes on its axis, or to its right if there are none.
   - A shaft with none of those parts stands between the others or is hollow around one, and never gets a gearbox refused for this rule. A core may stick out past the flange of a sleeve around it.
10. In every ratio and arrow, each set obeys its law and each braked shaft stands still.
11. The picture joins each sun, ring, carrier and brake to its own shaft, and to no other. Lines of different shafts never touch.
12. Every sheet that's drawn shows the gears of each `order` line from left to right.
13. An `order` line with no mistake never changes the table, nor which gears and clutches carry the power.
14. Each of a drum's two lines is whole, except where a gear, a disc or a dashed tie passes through that very line. What passes through is drawn whole.
    - In a gearbox with a set or a brake, a drum may reach over sets, and is broken only if no arrangement is found without a crossing.
    - In any other gearbox, a drum is broken only to keep an `order` line, and only if no arrangement is found with whole drums, not even by stacking sleeves.
    - A gear never ends within 4 pixels of a drum's line, unless a mate or a tie carries on from there. It's drawn a little smaller or larger, so that it either clears the line or passes through it. Its mates follow, or if they have no room to, it's tied to them.

## Other rules
### Reading a description
- Two clutches that lock the same parts, two brakes on one shaft, and a mesh that's listed twice, are mistakes. Brakes share their names with the clutches, and sets have a list of their own.
- An `order` line goes against those above it only by the gears that they name. If they clash only because meshing gears line up, that's no mistake, and just the sheet is refused.
- A control character before a line's first `#` is a mistake. One that's later in a title is shown as U+FFFD.

### Speeds
- Listed speeds keep their order. Found speeds are numbered from the lowest gear up.
- Forward is the way that most found speeds turn the output, and in a tie, the way whose speeds pass through fewer meshes in all. If that's a tie too, forward is with the input. Locked speeds take no part in this. The rest are R, or R1, R2 and so on.
- For that, a speed counts the fewest meshes on any one way from input to output, so twin countershafts count once, and a direct drive counts none. Passing through a set counts two, or none if its three shafts turn as one, and no way leads through a set that idles or a part that's held.
- In a gearbox that's always jammed, the found speeds are X, or X1, X2 and so on. One with a set or a brake that's locked with nothing engaged has just X, with no clutches.
- `--engage` shows its combination as the speed "trial", and leaves out the others unless `--speed` names them.
- A locked speed shows one conflict, even if there are more. A jam of ordinary meshes and clutches comes first, and of those, one that stops the input. Where sets or brakes stop the input, its copy shows parts that are enough to do that, with none to spare.

### The sheet
- Whatever can't turn is drawn as held, with no arrow, even if it takes the reaction. In a locked copy that goes for all that isn't marked as locked. Nothing carries power to an output that's held.
- A sun, ring or carrier has an arrow just when the input settles its speed and it turns.
- OUT is preferably on the right.
- Dashed ties never run along each other, though they may cross.
- The same description and options always give the same picture.

### Refusals
- A refusal that blames a flange names its shaft too. It names both flanges if both would have to move, or if moving either would do. A gearbox that can't be nested in any order gets the words about nesting, even if a flange is the cause.
- `--out` never replaces a file that holds just the description that was read, however that arrived, so an exact copy is refused too. It leaves an old file alone if the run fails.
