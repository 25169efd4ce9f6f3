# Braids That Branch

216 colored cords hang from a bar and plait themselves down a linen wall. Their bands divide around pebbles and beads, and interlace again where they meet. Chalk shows the plan ahead, with the number of cords that will go to each side of a stone. After about two and a half minutes the cords have run out, the camera stands back, and another hanging begins in new colors.

- **Call a color.** Choose one (keys 1 to 6), and tap below the loose ends. Dots of that color show roughly where it can come, and a band will bend to reach a spot nearby. One cord rises out of the braid and crosses toward the spot, and a flower opens when it arrives. If none can get there, the page says why.
- **Drop a pebble or a bead** (P, B), or tap one to pick it up, and watch the chalk change.
- **Look around** by dragging, scrolling or pinching, or with the arrows, + and -. K pauses, F hurries, and Shift+N starts a new hanging.

If you leave it alone, the maker calls colors herself. An address such as `/?seed=7` always starts with the same hanging.

    stet run      # serves it at http://127.0.0.1:8080, for a browser that has WebGPU
    stet prove
    stet test

## The rules

These are proved, whatever rows the planner proposes:

- **Every strand is accounted for.** The cords that leave any band, or any run of bands, are the ones that entered it. The next row takes them in the same order, less those that are used up, so no split or merge can lose, double or reorder one. Every cord is in exactly one band.
- **Only neighbors cross.** In one row a cord moves by one position at most, by changing places with the next cord in its own band.
- **A cord ends when its length is used up.** Length is counted in rows, and each cord is in exactly that many, from the bar down.
- **A request is accepted only if a matching cord arrives in time.** It has to be for a row that isn't plaited yet, and the plan has to put a cord of that color within one cord's spacing of the spot. That cord comes down from the rows above like any other. Each new plan is checked against every promise, and is refused whole if it breaks one. So a promise is never withdrawn, and plaited rows never change.
- **Cords are shared by room.** Given the room on each side of a stone, the two shares add up to the band. If it divides, each share is in proportion to its room, to the nearest cord. It always divides if both would be at least four cords, no branch is ever under four, and the tighter side never gets more.

These are only tested:

- **That a request is accepted when it could be.** The search agrees with an exhaustive one for a single request in one band. It can miss a way that would need an earlier promise to take another route, or one that depends on where other cords end.
- **Measuring the room,** and using the shares. They're overridden where they would send a cord to the right of one stone and the left of another that's too close.
- **Where cords lie on the wall:** that they stay in order from left to right, keep off the stones, and merge when their bands touch.
- **All that's drawn or written.** The page's tests look in the picture for crossings, the bar, stones, shadows, loose ends, tips, chalk, rings and flowers. They use a software GPU, and it hasn't been run on a real one.

## The code

It's in site/src. A planner proposes rows, and a small proved core decides.

| | |
|-|-|
| The proved rules | `cord`, `row`, `cloth` and `room` |
| Where bands run | `course`, `steering` and `parting`, among the `stones` |
| Which cords cross | `pattern`, `route` and `draft`, which `hanging` puts together |
| Play | `world`, `hand`, `maker` and `camera` |
| The page | `app`, `stage`, `toolbar`, `tally` and `keys` |
| Drawing | art/, starting from `painter` |

The page uses Stet's look, icons, toasts, tooltips, shortcuts and extra/gestures. It leaves extra/zoomable, which scales a finished picture, since here the camera follows the plaiting and the cords are redrawn at each zoom.
