# Reviews

## 2027-01-07, at 84ee5bb

**No bug was found.**

What was tried, all on the built program:
- Some 4,700 new random gearboxes, with nested shafts, sets, brakes and orders, went through the readers in test/. None panicked or broke a rule.
- In 9,200 with sets or brakes, the found speeds were the same as trying every combination gives.
- In 1,400 with sets, the highlighted sets, gears and clutches agreed with a separate balance of torques, wherever that has one answer. Twin countershafts before a range set were checked by hand.
- In 3,900 with an order, the refusals agreed with a model that tries every nesting, and keeps the flanges where NOTES.md does. Another 5,000 were given the order that their own sheet shows. All were drawn, and none with a broken drum.
- Automatics with three and four sets, 40 sets in a row, 512 speeds, and a chain of 1,000 shafts with a brake. None took more than 4 seconds.
- Markup and other alphabets in names and titles, CRLF, an empty file, the largest tooth counts, the program's own output as its input, and `--out` to a link, a folder and a device.

### For the owner to decide
NOTES.md or README.md allows each of these, but it could hurt a user.

1. **An order is refused if OUT would have to stand between two gears on its axis.** The open questions in NOTES.md ask this only of the input. May the output move too?

       shaft in
       shaft core
       shaft out around core
       input in
       output out
       gear A 30 on core
       gear B 40 on out
       gear C 50 on core
       order A B C

   This exits with 1: "with the gears in the order given, however these shafts are nested, one hides a gear or a clutch of another: core, out". With `output core`, the same shafts and order are drawn. The message doesn't mention the flange, so a designer may look for a fault in the nesting. `order M1 head M2` in five-speed.box gets the same words, because of IN.

2. **A broken drum may be needless, and nothing says so.** Put six range sets in a row on one axis, each like truck.box's, with its carrier's shaft holding the next one's sun. The sheet has one crossing, and with `--effort 2` it has none. Twelve in a row have six. Should the program suggest `--effort` when it leaves a crossing?

3. **A branch that shares the load can be drawn as idling.** Take twin countershafts with the same teeth, and make one of them from two shafts and an engaged clutch. That one's gears and clutch are drawn as idling, since its route has one more joint. NOTES.md says so under "Other rules", but its rule 6 promises both branches where the power splits.

4. **A title is cut at `#` with no warning.** `title Box #2` gives a sheet that's headed "Box".
