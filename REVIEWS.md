# Reviews

## 2027-01-07, at 84ee5bb

**No bug was found.**

What was tried, all on the built program:
- Some 4,700 new random gearboxes, with nested shafts, sets, brakes and orders, went through the readers in test/. None panicked or broke a rule.
- In 9,200 with sets or brakes, the found speeds were the same as trying every combination gives.
- In 1,400 with sets, the highlighted sets, gears and clutches agreed with a separate balance of torques, wherever that has one answer. Twin countershafts before a range set were checked by hand.
- In 3,900 with an order, the refusals agreed with a model that tries every nesting, and keeps the flanges where NOTES.md does. Another 5,000 were given the order that their own sheet shows. All were drawn, and none with a broken drum.
- Automatics with three and four sets, 40 sets in a row, 512 speeds, and a chain of 1,000 shafts with a brake. None took more than 4 seconds.
- Markup and other alphabets in names and titles, CRLF, an empty file, the largest tooth counts, the program's own output as its input, and `--out` to a link, a folder and a device.

### For the owner to decide
NOTES.md or README.md allows each of these, but it could hurt a user.

1. **An order is refused if OUT would have to stand between two gears on its axis.** The open questions in NOTES.md ask this only of the input. May the output move too?

       shaft in
       shaft core
       shaft out around core
       input in
       output out
       gear A 30 on core
       gear B 40 on out
       gear C 50 on core
       order A B C

   This exits with 1: "with the gears in the order given, however these shafts are nested, one hides a gear or a clutch of another: core, out". With `output core`, the same shafts and order are drawn. The message doesn't mention the flange, so a designer may look for a fault in the nesting. `order M1 head M2` in five-speed.box gets the same words, because of IN.

2. **A broken drum may be needless, and nothing says so.** Put six range sets in a row on one axis, each like truck.box's, with its carrier's shaft holding the next one's sun. The sheet has one crossing, and with `--effort 2` it has none. Twelve in a row have six. Should the program suggest `--effort` when it leaves a crossing?

3. **A branch that shares the load can be drawn as idling.** Take twin countershafts with the same teeth, and make one of them from two shafts and an engaged clutch. That one's gears and clutch are drawn as idling, since its route has one more joint. NOTES.md says so under "Other rules", but its rule 6 promises both branches where the power splits.

4. **A title is cut at `#` with no warning.** `title Box #2` gives a sheet that's headed "Box".

## 2027-01-07, second review, at 6179227

**Two small bugs were found, both in the picture.** No ratio, direction or lock was wrong, and nothing panicked.

What was tried, on the built program, where the review above didn't look:
- Rules 12 and 15, against builds from before orders (6902541) and before sets (d63f864). Some 1,100 random gearboxes got the same tables and sheets as the first gives, and the 830 ordinary ones the same tables and diagrams as the second.
- In 2,000 random gearboxes with sets or brakes, 4,400 copies whose input can't turn were read back. In each, the marked parts stop the input, and no set, brake, clutch or gear is spare.
- In 5,500 of their other copies, the bold stretches of shaft were compared with the torque along each shaft (bug 2). In 700 of the gearboxes, the gaps in drums were compared with how far the gears reach (bug 1).
- 1,200 larger and odder gearboxes, with up to seven axes, sets on sleeves, lone gears, rings of meshes and flanges anywhere. The search gave up on ten. The eight that were looked at have 15 or more shafts and an order.
- 700 random orders on six of the examples and on a four-set transaxle. The search never gave up, and none took 3 seconds.
- Finding up to 1,000 speeds with a brake on every shaft, two examples cut short at every byte, odd and repeated options, odd tooth counts, and a full disk.

### Bugs
1. **A drum is broken where nothing crosses it.**

       shaft engine
       shaft odd with engine
       shaft even around odd
       input engine
       output odd
       clutch K1 engine odd
       clutch K2 engine even
       gear a 12 on odd
       gear b 30 on even
       gear c 30 on odd
       order a b c

   K2's drum should be whole, or something should pass through its gaps. README.md says that "a drum's line is broken only where something crosses it", and the key explains a gap only as a crossing. But the drum has a radius of 58 and gear `a` one of 17, and both of the drum's lines have an empty gap from x = 155 to 185. So K2 seems not to join `engine` to `even`.

   A gear that meshes gets one empty gap. Add `order G1 G2 G3` to examples/dual-clutch.box: G1 passes through the gap in K2's lower line, but D1 stops 26 pixels short of the one in its upper line. Of 64 places where a drum was broken for a gear in the random gearboxes, 17 had an empty gap.

2. **A stretch of shaft that has no torque in it is highlighted as carrying power.**

       shaft in
       shaft arm with in
       shaft mid with in
       shaft out with in
       shaft lay
       input in
       output out
       planetary A sun 24 on in ring 48 on out carrier on arm
       planetary B sun 24 on mid ring 48 on out carrier on arm
       gear m 24 on mid
       gear l1 36 on lay
       mesh m l1
       gear l2 24 on lay
       gear o 24 on out
       mesh l2 o

   The two rings' torques cancel, so all the power reaches OUT through `mid`, `lay` and `o`. By rule 6, `out` should be bold between the two rings (x = 340 to 360) and from `o` to OUT (388 to 454), but not between those. It's bold from 340 to 454, which shows the rings driving the output directly. The program itself agrees that nothing passes there: with the rings on a shaft of their own that's clutched to `out`, the engaged clutch is drawn as idling, and the ratio is 3/2 with or without it. This is rare: 8 of the 5,500 copies had it.

### For the owner to decide
1. **A final drive can swap the names of ahead and astern.** NOTES.md allows this, since both speeds pass through one set, and in a tie forward is with the input. Should the meshes that all the speeds share be left out when that tie is broken?

       shaft in
       shaft ring with in
       shaft arm with in
       shaft mid with in
       shaft axle
       input in
       output axle
       planetary F sun 24 on in ring 72 on ring carrier on mid
       planetary B sun 24 on in ring 72 on mid carrier on arm
       brake ahead ring
       brake astern arm
       gear p 20 on mid
       gear w 60 on axle
       mesh p w

   The table calls `astern` speed 1 and `ahead` R. With `output mid` and no final drive, it's the other way round.

2. **Finding the speeds can be slow when a set's member also drives a many-stage branch that leads nowhere.** With a branch of two-speed stages on the ring's shaft, `--table` takes 1 second for 16 stages and 14 for 20, to find just two speeds. `--max-speeds` doesn't bound that. No real gearbox is likely to be so long, so it isn't counted as a bug.
