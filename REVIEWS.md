# Reviews

## 2027-01-09, at 5ef84f3

A spot is (x, y) on the wall, in cord spacings.

### Bugs

**1. A second call is refused, with a false reason, though the cord that's on its way to the first could go on to it.**

- **Input.** Open `/?seed=70` in a window of 1200 by 750, and press T. Remove every band but the first, color its 24 cords blue and then the twelfth gold, turn off "Strew stones", and hang it. While it waits, call gold at (190, 60), and then at (190, 150), straight below in the same band.
- **The right answer.** Both are accepted. SPEC.md says that "the crossings are planned to bring a matching cord there if one can arrive", and this one can: plait on until the first flower opens, and the same tap at (190, 150) is accepted, with less time left. It's refused in row 47 and accepted in row 48. It's neither of the misses that README.md allowed for, since the first promise keeps its route and no cord ends.
- **What it did.** It said "No gold cord can get there in time. Try farther down, or nearer to one.", while gold dots filled the band and the hint said to tap them. Farther down was refused too, at y = 200, 300, 400 and 600. After the first call, 366 of the 422 lit dots were refused, where README.md said about one in a hundred. Of those, 250 were accepted once the first flower had opened.
- **How far it goes.** With the twelfth and thirteenth cords gold, calls at (190, 60), (190, 80) and on down to (190, 200) were all refused after the first two. So someone who threads an accent color can't lay out a line of its flowers before "Plait on". I didn't meet it with two calls in seed 70's own cords, in 198 pairs.

### For the owner to decide

- **The order of two calls matters.** In the hanging above, call (190, 150) first, and (190, 60) is refused, though one cord can keep both. README.md allows that, as a way that needs an earlier promise to take another route. Should it?
- **A large design is slow to reload.** With calls made while paused, all down the wall of seed 70, a link took 17 seconds to open in Chromium for 100 of them, and 105 seconds for 300. With 300 made as it plaited, it took 17 seconds. Each opened correctly, and taps have no limit.
- **A link that's refused is wiped from the address.** It becomes `/`, and neither Back nor Forward returns to it. README.md says that a later planner may refuse old links, and I tried that with a changed fingerprint. For someone who kept a design only in an open tab, a reload after such a release would lose the only copy. Whoever mends bug 1 should check that old links still open.
- **A stone is refused as too near where no cord has to part.** In the hanging above, a bead at (30, 30), about 140 from the nearest cord, gets "The cords couldn't part in time. Try farther down."

### Tried, and found sound

- 480 random hangings, drawn by lot or threaded, each with 70 steps of crowded or distant calls, drops, lifts, undos and rows. Each was plaited to its end and opened from its link. There was no panic, no stone went missing, every undo in its own row was exact, and every link gave the same hanging.
- Working the plan out again in every row of `/?seed=1597`, where a strewn bead is taken away.
- Undoing a stone five rows later: 1,431 of 1,481 were accepted, 45 were too late, and 5 had another reason.
- One call on a lit dot, at any stage, with none of mine waiting: 5 of 5,076 were refused. With 20 calls of one color waiting in each of 40 hangings drawn by lot, 25 were refused, all after the thirteenth.
- In Chromium: holding Z, holding Enter on "Undo", Ctrl+Shift+Z, pasting a link over a question or the panel, Back after "Discard", a damaged link over work, letting go of a drag outside a band, copying bands past 240 cords, and 150 random steps.
- Not tried: a real GPU, a phone, a screen reader, or any other browser.

## 2027-01-09, a second look, at fe50ef5

The code is the same, so bug 1 still stands. This review looked at taps far below the chalk, room for stones, bands of unequal length, touch and long runs.

### Bugs

**2. In a rare hanging, most taps on the lower wall are refused for too little room, even where there's no cord.**

- **Input.** Open `/?seed=1597` in a window of 1200 by 750, pause at once, and press - until the whole wall shows. Call gold at (230, 750). Then drop a bead at (190, 1060), on the bare linen below the last stones.
- **The right answer.** Both are accepted. SPEC.md says that a matching cord is brought "if one can arrive", and one can: leave the hanging alone until row 368, and the same call is accepted, with less time left. The bead can crowd no cord, since none hangs below y = 1025.
- **What it did.** It answered both with "That would leave the cords too little room.", and still did in row 367. Of 130 calls and drops on a grid from y = 700 to 900, 95 got that answer at the start, and 2 in row 368. Both taps are also accepted once you pick up the strewn bead at (104, 651), which the page takes away by itself in row 368. Nothing on the page points to that bead.
- **How far it goes.** It's the only such seed from 0 to 2999. With six threaded bands of 40 cords and 820 rows, a bead below the cords' end was refused in 2 of 1,500 seeds (446 and 623). No work is lost.

### For the owner to decide

- **More time doesn't let a braid bend farther.** In seed 70, thread just the first band, on a bare wall. Gold at (280, 600) gets "No braid can bend that far in time.", with 470 rows to go. Call (240, 500) first, and it's accepted, so that reason is false. A call is granted up to about 70 to either side, whether at y = 150 or 700. README.md promises only a bend to "a spot nearby", where SPEC.md says "if one can arrive". Which is meant?
- **Stones are refused for too little room more often than README.md suggests.** It says up to about one bead in a hundred, and gives no figure for pebbles. At the start of seed 70, on a grid of free spots from y = 150 to 290, it was 16 of 493 beads and 49 of 464 pebbles, such as a pebble at (140, 260). On the bands of 200 random threadings, it was 15 of 1,920 beads and 65 of 1,836 pebbles. I didn't work out how many of those had a way past.
- **A double click goes through to the wall.** In seed 70, press T, hang the cords as they are, and double-click "Plait on". The second click calls gold where the button was. "Hang it" and "Keep it" let a click through too. "Undo" mends it only if it's noticed before the plaiting gets there.
- **The panel's edits are easy to lose.** Hold Escape at the question that "Hang it" asks, until the key repeats, and the panel closes too. Step a band from 24 cords to 22 and back with the arrow keys, and the last two lose their colors, as README.md allows.
- **Entering the link that's already in the address does nothing.** Pause, call a color, plait on, and then enter that same address. The hanging runs on, with no question, and doesn't go back to the link's row.

### Tried, and found sound

- Calls on lit dots before and after whole bands end, in five threadings of unequal lengths: 1 of 2,998 was refused.
- Calls on lit dots while a promise waits far down, mostly among the ending cords: 1 of 600 was refused.
- Bands of one color each, from 2 of 4 cords to 6 of 40, merge and cross into each other. In 200 random threadings there was no panic, and no cord that shared a band went over 29 rows without meeting another.
- In Chromium: odd seeds and fragments, a link with a query added, Escape while a link opens, "Don't open it" and then Back, right and middle clicks, Caps Lock, Escape while moving a band, the wheel over a number field, and double-clicking "Remove" or "New hanging".
- With emulated touch: pinches, a canceled touch, and scrolling, flinging or coloring in the panel. Windows of 844 by 340 and 320 by 568, and resizing a finished hanging.
- Six minutes of hurried hangings, in which neither the heap nor the GPU's buffers grew from one to the next, and drawing again after the GPU was lost.
- Not tried: a real GPU, a phone, a screen reader, or any other browser.
