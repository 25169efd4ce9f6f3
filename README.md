# Braids That Branch

This is a toy for the browser, in which colored cords hang from a bar and plait themselves down a linen wall. Their bands divide around pebbles and beads, and interlace again where they meet. You can call a color to a spot, put stones in the way, or thread cords of your own. If you leave it alone, an unseen bracelet maker calls colors herself, and the cords run out in about two and a half minutes.

It's written in Stet, and needs a browser that has WebGPU.

    stet run      # serves the page at http://127.0.0.1:8080
    stet prove    # proves the claims
    stet test     # runs the tests, many of them in Chromium, which takes some minutes

## An example

1. Start `stet run`, open http://127.0.0.1:8080/?seed=70 in a wide window, and press K at once to pause. A seed always starts the same hanging. Chalk shows where the bands are planned to run, and gold dots show where a gold cord could come.
2. Click a gold dot in the leftmost band, level with the brown pebble. A ring marks the spot, and a gold line shows the route of the cord that's been promised to it.
3. Press B for a bead, and click in the wide band in the middle of the wall, level with the top of that pebble. The chalk parts around the bead, and two figures say how many of the band's 42 cords will pass on each side.
4. Press K again. Within 15 seconds the band has divided around your bead, a gold flower has opened in the ring, and the top of the page says "1 flower".

## Using it

| To | Do this |
|-|-|
| Call a color | Choose it (1 to 6), and tap below the loose ends. |
| Drop a pebble or a bead | Choose it (P or B), and tap below the loose ends. Tap a stone to pick it up. |
| Undo a tap | Press Z, Ctrl+Z or Cmd+Z, which do nothing if no tap is left. |
| Tap without a mouse | Aim with W, A, S and D, and press Enter. |
| Look around | Drag, scroll or pinch, or use the arrows, + and -. |
| Pause or hurry | Press K or F. |
| Start a new hanging | Press Shift+N, which takes the next seed and the next palette. Seeds go from 0 to 65,535, and then start over. |
| Thread your own | Press T. |

Distances here are in cord spacings. The wall is 380 wide, and a row is 1.25 high.

**Calls.** A band bends to reach a spot, the farther the more time it has, and one cord can keep several promises. No dot is lit within 2 of a stone or 8 of a promised spot, or where going there would cost a cord its promises. If none is lit at all, the hint says whether the color is used up, isn't threaded or just has no dots for now. A refused tap has its reason beside it, for three seconds or until the next tap. The maker stands aside for a while after any tap or undo.

**Stones.** A hanging starts with stones strewn on the wall. A pebble that you drop is smaller in a tight spot, or close to the plaiting. If the cords couldn't part for a stone but already go by it, they keep to their plan, and a later tap that would take them through it is refused.

**Undo.** It says "Undone." above the tray, or else why it can't. Once more rows have been plaited, it plans again from where the cords now are. A stone's undo is then refused if it would break a promise or leave the cords too little room, or if they couldn't part in time, though a stone can return nearer to the loose ends than a new one can be dropped. If another promise has come to depend on an undone call's way, the rows stay as planned, and only its ring, route and flower go. There's no redo.

**One press does one thing.** Holding Z undoes just one tap, and holding Escape closes just one thing. The rest of a double press on a button neither taps the wall nor colors a cord. That's a press within 0.6 seconds of the last, and within 10 pixels of it, or 40 for a finger or a pen.

**Finishing.** A hanging is *worked on* once you've threaded it, opened it from a link or had a tap accepted in it. Any other gives way to the next 16 seconds after it's finished, unless it's paused or you move the camera. If you start another over one that's been worked on, or paste a link, the page asks "Discard this hanging?". The plaiting, taps and keys wait for the answer, and Escape keeps it.

### Threading your own

The panel opens on the current hanging's cords, and the plaiting waits for it. Bands that were drawn by lot start at 600 rows, with "Strew stones" on. "Cancel" or Escape changes nothing.

- Choose a palette and a color, and tap cords or drag along a band. Without a mouse, the arrows go from cord to cord, and Space colors one.
- A band is moved by its handle, and a copy goes just to its right.
- You can hang 1 to 12 bands of 4 to 40 cords, and at most 240 cords. Each band has one length, a whole number from 200 to 820 rows. You can edit past a limit, and the panel then names it.
- The cutting list has the cords and the total rows of each color. A total is a dash while one of its bands has no valid length.

"Hang it" keeps the seed, and none of the earlier taps. The hanging waits near the bar until "Plait on", and the camera fits it when it's finished.

### Links

"Copy link" copies an address that holds the whole hanging as it stands, with the chosen color. It opens paused at that row, or whole if it had finished. Its taps count as yours, so they can still be undone, and the maker carries on as she would have.

The page's own address holds a hanging that's been worked on, so a reload brings it back. That address is rewritten when you hang it, at each accepted tap or undo, on pausing and on finishing, and adds nothing to Back. It becomes `/` when a hanging that's drawn by lot takes its place.

A link that's damaged, or holds something that you couldn't have made, gets "That link can't be opened." A hanging that's been worked on then stays, and otherwise a fresh one starts.

## What is proved

These hold of every row that's plaited or planned, whatever the planner proposes. They're measured where a cord enters a row.

- **Every strand is accounted for.** Every cord is in exactly one band, and the cords that leave any band, or any run of bands, are the ones that entered it. The next row takes them in the same order, less those that are used up.
- **Only neighbors cross.** One cord gets past another only by crossing it. They have to be in one band, at most 3 apart, with no cord between them.
- **No cord leaps, kinks or is crushed.** Cords are on the wall, in order, and at least 0.6 apart. Apart from a crossing, a cord moves sideways by at most 2 in a row.
- **No cord lies on a stone.** Its middle is at least 0.5 from the edge of every stone on the wall.
- **No branch is under four cords** as it splits off, though a band can dwindle as its cords end.
- **A cord ends when its length is used up.** Length is counted in rows, so crossing the wall uses no extra cord.

These hold of calls and stones:

- **A call is accepted only if a matching cord arrives in time.** The plan has to bring a cord of that color within 1 of the spot, in a row that isn't plaited yet. A tap promises just the color and the spot that were tapped.
- **Promises are kept.** Only "Undo" withdraws one, and nothing changes a plaited row. Plaiting takes each row just as it was planned.
- **A refused tap leaves the hanging as it was.** If a call is told that its row is plaited already, that no such cord is threaded or that none is long enough, that's true.
- **A tap at a lit dot's middle is never told that something is in the way.**
- **The hint says to tap a color's dots just when one is lit.**
- **A stone that no cord has to move for is accepted,** unless a stone, a promise or the wall's edge is in its way. That's for one that's wholly below the plaiting, and that the planned rows already run past.
- **Stones stay put.** One that you dropped stays until you pick it up or undo its drop, picking one up removes no other, and the maker moves none. A strewn stone goes by itself only if the plan, as it first gets there, would run a cord through it. A call or a drop farther down may take such a stone away early, but takes no other.
- **Cords are shared by room.** Given the room on each side of a stone, the two shares add up to the band, and the tighter side never gets more. The band always divides if both would be at least four cords, and each share is then in proportion to its room, to the nearest cord.
- **A band that's shared in that way is divided into just those branches,** if the planner judges that they can get by. The gap between them stays open until they're level with the stone, and the cloth's rows have the planner's places and gaps.
- **A chalk figure counts the band that passes the stone** on that side, in the planned row that's level with it.

These hold of "Undo":

- **It takes back only your own accepted taps, newest first.** It withdraws no promise but that tap's, and changes neither your hand nor the pace.
- **Before another row is plaited, it always works.** The stones, the promises, the routes and the number of planned rows go back to just what they were.
- **After another row, undoing a drop or a lift moves just that stone,** and undoing a call moves none.
- **It's "too late" exactly when the plaiting has since reached the called spot or the top of the stone.** Until then, a call can always be undone.
- **An undo that's refused changes nothing,** and never skips to an earlier tap.

These hold of keeping, threading and links:

- **A hanging that's been worked on stays.** It never fades out, and the page replaces it only after a yes to its question. An undo leaves it worked on, and no refused tap, call of the maker's or move of the camera makes it so.
- **What hangs is what you threaded.** The cords have your colors and lengths, in your order, and the maker calls no color among them. If you were holding a color that you left out, the tray's first that you threaded takes its place.
- **The panel's edits can be hung exactly when they're within the limits,** and any limit that it names really is broken. No link can hold a threading that's outside them.
- **Coloring a cord changes no other.** "Mirror" reflects a band's left half onto its right. Resizing adds or removes cords on the right, and new ones take the last cord's color.
- **A threaded wall starts with no stone unless "Strew stones" is on,** and then with none whose middle is below the longest cord's end.
- **A link reads back as the record that was written into it.**

### Checked on every call

The rules about rows hold because each proposal is checked. If a tap's plan would break a rule or a promise, the tap is refused whole. Plaiting can't be refused, so the page would panic if the planner's next row broke a rule. It would also panic if an undo couldn't work its old plan out again. No test has seen either.

A link holds how the hanging began and each tap and undo, and opening it makes those again. Its checksum has to match, each tap and undo has to be accepted again, and a 32-bit fingerprint of the rows, stones and promises has to match the link's.

## What is only tested

- **The page.** That covers all of "Using it" that isn't listed as proved: what each button and key does, turning a press into a spot, the address, the camera, and all that's drawn or written, including the curves between rows.
- **That a tap or a stone's later undo is accepted when it could be,** and the other reasons that a refusal gives. A color is granted wherever the plan already has it, and one accent cord keeps any calls that lie along a way it could go, in any order. For a single call in one band, the search agrees with an exhaustive one.
- **That the planner's rows pass the checks,** that bands merge when they touch, and that one cord of each crossing is on top. A stone that's moved below every promise changes nothing on the way to them.
- **The planner's choices at a stone.** It finds the nearest band, measures the room, judges whether the shares can get by, and keeps to its choice. If they can't get by, the cords part at the nearest position where they can.
- **Which dots are lit,** what the hint says when none is, and which stones get figures.
- **That an undo in the tap's own row brings each planned row back exactly.**
- **That threaded cords are gathered into your bands,** and that a strewn wall has all the rest of the seed's stones.
- **That a seed and the same taps plait the same hanging,** that the record has every tap, and so that a link that you copied will open.

## Limits

- **A call that could be met is sometimes refused,** and "can't get there in time" may then be false. The search can miss a way that depends on where cords end, or on two promised cords each giving way to the other. So a lit dot is refused now and then, and a dark one may be accepted.
- **Only the band that's nearest to a spot bends for it,** whatever its colors, and by at most 0.7 in a row. It doesn't look for a way around stones or other bands.
- **A few stones in a hundred are refused for too little room,** and pebbles more often than beads. The way past each stone is chosen once, so other choices might have left room.
- **A refusal waits for every search,** which can take a second when 100 promises are waiting.
- **A large link is slow to open.** There's no limit on taps, and each adds about 40 characters. A hundred take up to 20 seconds, and 300 that were made far ahead of the plaiting take nearly two minutes.
- **A link is refused if it has a tap more than 5,000 below the bar,** which only a window over twelve times as tall as it's wide could show.
- **A link that's refused is wiped from the address,** and neither Back nor Forward returns to it.
- **Entering the link that's already in the address does nothing.** The hanging runs on, and doesn't go back to the link's row.
- **It has been tried only in Chromium, with a software GPU,** and not on a real GPU, a phone or a screen reader.

## The code

It's in site/src. A planner proposes rows, and a small proved core decides. The claims in `hanging` and `world` carry its rules up to what the page calls.

| | |
|-|-|
| The proved core | `cord`, `row`, `lay`, `cloth`, `room` and `figures`, on a `wall` |
| Where bands run | `course`, `steering` and `parting`, among the `stones` and toward each `call` |
| Which cords cross | `pattern` by default, and a `route` for each `errand`. `plain_search` finds those, or else `sharing_search` with its `rota`, in a `maze` of `step`s |
| One hanging | `draft` works out the rows ahead. `hanging` plaits a `warp` or a threading by it, and its parts in hanging/ take calls, stones and undos |
| Play | `world`, `origin`, `palette`, `hand`, `history`, `reach`, `dots`, `maker` and `camera` |
| Threading | `threading` and `sketch`, which `panel`, `bands` and `swatch` show |
| Links | `record`, `link` and `replay`, which the page uses through `address`, `opening` and `copier` |
| The page | `app`, and `stage`, which holds the world. `pointer`, `presses` and `keys` take input, `discarding` asks its question, and `toolbar`, `callout` and `tally` show `wording` and counts |
| Drawing | art/, starting from `painter` |
| Tests | x.tests covers x.stet. `undo.tests` and `readme.tests` play on the page, and `samples`, `playing`, `looking` and `reading` have the shared helpers |

**Old links open only while their taps are planned as they were.** So `plain_search` must never change, and nor must the order of the attempts in hanging/calling.stet and hanging/placing.stet. The maker uses only the plain attempts, and a new search goes after all the others. saved/ has the layout of a link's bytes.

The page uses Stet's look, icons, dialog, floating, toasts, tooltips, shortcuts, list_keys, extra/gestures, extra/sortable and extra/data_table. It leaves extra/zoomable, which scales a finished picture, since here the cords are redrawn at each zoom. It leaves `gestures.Taps`, which allows a double click less time than a desktop does. Toasts are only for news of a link, since a refusal belongs beside its tap.
