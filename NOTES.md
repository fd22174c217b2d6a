# Notes

## Open questions about the spec
- **Who lists the speeds?** The spec's designer lists only shafts, gears and clutches, yet a combination can be locked, which no speed that a program chose would be. So both work: a file may list its speeds, and if it lists none, they're found.
- **Who decides which shaft is hollow?** The spec doesn't say. The designer may (`around`), or may say only that two shafts share an axis (`with`) and leave it to the program.
- **Can a clutch join two shafts?** The spec's clutches lock a loose gear to its shaft. A direct top gear and a dual clutch need one between two shafts on an axis, so that's allowed too.
- **Is a jam that the input doesn't reach "locked"?** Taken as yes: those shafts can't turn, even though the input can.

## Rules that must always hold
1. Gears that mesh line up.
2. Gears that don't mesh never touch.
3. A hollow shaft surrounds a longer one on its axis, and never buries a gear or a clutch of the shaft inside it. No gear cuts through another shaft.
4. A ratio is the exact fraction that the tooth counts give, with the right direction.
5. A clutch combination is marked as locked if it demands two speeds of one shaft, and only then.
6. The highlighted route is the one that carries the power, and nothing else is highlighted.
