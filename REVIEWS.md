# Reviews

## 2027-01-09, at 5ef84f3

A spot is (x, y) on the wall, in cord spacings.

### Bugs

**1. A second call is refused, with a false reason, though the cord that's on its way to the first could go on to it.**

- **Input.** Open `/?seed=70` in a window of 1200 by 750, and press T. Remove every band but the first, color its 24 cords blue and then the twelfth gold, turn off "Strew stones", and hang it. While it waits, call gold at (190, 60), and then at (190, 150), straight below in the same band.
- **The right answer.** Both are accepted. SPEC.md says that "the crossings are planned to bring a matching cord there if one can arrive", and this one can: plait on until the first flower opens, and the same tap at (190, 150) is accepted, with less time left. It's refused in row 47 and accepted in row 48. It's neither of the misses that README.md allowed for, since the first promise keeps its route and no cord ends.
- **What it did.** It said "No gold cord can get there in time. Try farther down, or nearer to one.", while gold dots filled the band and the hint said to tap them. Farther down was refused too, at y = 200, 300, 400 and 600. After the first call, 366 of the 422 lit dots were refused, where README.md said about one in a hundred. Of those, 250 were accepted once the first flower had opened.
- **How far it goes.** With the twelfth and thirteenth cords gold, calls at (190, 60), (190, 80) and on down to (190, 200) were all refused after the first two. So someone who threads an accent color can't lay out a line of its flowers before "Plait on". I didn't meet it with two calls in seed 70's own cords, in 198 pairs.

### For the owner to decide

- **The order of two calls matters.** In the hanging above, call (190, 150) first, and (190, 60) is refused, though one cord can keep both. README.md allows that, as a way that needs an earlier promise to take another route. Should it?
- **A large design is slow to reload.** With calls made while paused, all down the wall of seed 70, a link took 17 seconds to open in Chromium for 100 of them, and 105 seconds for 300. With 300 made as it plaited, it took 17 seconds. Each opened correctly, and taps have no limit.
- **A link that's refused is wiped from the address.** It becomes `/`, and neither Back nor Forward returns to it. README.md says that a later planner may refuse old links, and I tried that with a changed fingerprint. For someone who kept a design only in an open tab, a reload after such a release would lose the only copy. Whoever mends bug 1 should check that old links still open.
- **A stone is refused as too near where no cord has to part.** In the hanging above, a bead at (30, 30), about 140 from the nearest cord, gets "The cords couldn't part in time. Try farther down."

### Tried, and found sound

- 480 random hangings, drawn by lot or threaded, each with 70 steps of crowded or distant calls, drops, lifts, undos and rows. Each was plaited to its end and opened from its link. There was no panic, no stone went missing, every undo in its own row was exact, and every link gave the same hanging.
- Working the plan out again in every row of `/?seed=1597`, where a strewn bead is taken away.
- Undoing a stone five rows later: 1,431 of 1,481 were accepted, 45 were too late, and 5 had another reason.
- One call on a lit dot, at any stage, with none of mine waiting: 5 of 5,076 were refused. With 20 calls of one color waiting in each of 40 hangings drawn by lot, 25 were refused, all after the thirteenth.
- In Chromium: holding Z, holding Enter on "Undo", Ctrl+Shift+Z, pasting a link over a question or the panel, Back after "Discard", a damaged link over work, letting go of a drag outside a band, copying bands past 240 cords, and 150 random steps.
- Not tried: a real GPU, a phone, a screen reader, or any other browser.
