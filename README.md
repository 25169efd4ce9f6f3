# Braids That Branch

216 colored cords hang from a bar and plait themselves down a linen wall. Their bands divide around pebbles and beads, and interlace again where they meet. Chalk shows the plan ahead, and where a stone divides a band, the number of cords in the band that will pass on each side. Those figures fade before the loose ends reach them. After about two and a half minutes the cords have run out and the camera stands back. Unless you've worked on the hanging, another then begins in new colors.

- **Call a color.** Choose one (keys 1 to 6), and tap below the loose ends. Dots of that color show roughly where it can come, and a band will bend to reach a spot, the farther the more time it has. None is lit within 2 cord spacings of a stone or 8 of a promised spot, or where going there would cost a cord its promises. One cord rises out of the braid and crosses toward the spot, and a flower opens when it arrives. A cord can keep several promises, in whatever order they were called. If none can get there, the page says why beside your tap, for three seconds or until you tap the wall again. If no dot is lit anywhere on the wall, the hint says whether that color is used up, isn't threaded or just has none for now.
- **Drop a pebble or a bead** (P, B), or tap one to pick it up, and watch the chalk change. A pebble is smaller in a tight spot, or close to the plaiting. A stone that no cord has to move for can lie anywhere below the plaiting. If the cords couldn't have parted for it, they go by as planned, and a later tap that would take them through it is refused.
- **Undo a tap** (Z, Ctrl+Z or Cmd+Z), as below.
- **Without a mouse,** aim the cross with W, A, S and D, and press Enter to tap.
- **Look around** by dragging, scrolling or pinching, or with the arrows, + and -. K pauses, F hurries, and Shift+N starts a new hanging.
- **Thread your own** (T), and **copy a link** to any hanging, as below.

One press does one thing. The rest of a double click or tap on a button neither taps the wall nor colors a cord. That's a press that begins within 0.6 seconds of the last, and within 10 pixels of it, or 40 for a finger or a pen. A held Escape closes just one thing.

If you leave it alone, the maker calls colors herself. An address such as `/?seed=7` always starts with the same hanging.

    stet run      # serves it at http://127.0.0.1:8080, for a browser that has WebGPU
    stet prove
    stet test

## Undoing a tap

"Undo" takes back your newest accepted tap that isn't undone yet, paused or not, and says "Undone." above the tray. A color that you called is no longer promised, a stone that you dropped is picked up, and one that you picked up returns. The pace and your hand don't change, the hanging stays worked on, and there's no redo. With no tap left, the button is disabled and the keys do nothing. Holding a key down undoes just one.

- Until another row is plaited, undoing a tap leaves the stones, promises and planned rows as they were just before it. After that, the rows ahead are planned again from where the cords now are.
- Once the plaiting has reached the called spot, or the top of the stone, it says "Too late to undo that."
- Before then, a call can always be undone. If another promise has come to depend on the way that was made for it, as about one in 300 had among crowded calls, the rows stay as planned, and only its ring, route and flower go.
- A stone's undo is refused if it would keep a promised color from its spot or leave the cords too little room, or if they couldn't part in time for its return. It says which. A stone can return nearer to the loose ends than a new one can be dropped.
- An undo that's refused changes nothing, and never skips to an earlier tap.
- The maker's calls are never undone. She stands aside after an undo, as she does after a tap.
- The taps in a link count as yours, so they can still be undone after a reload.

## Threading your own

"Thread my own" opens a panel on the cords of the current hanging, as it was hung. Bands that were drawn by lot start at 600 rows, with "Strew stones" on. The plaiting and the other shortcuts wait, and "Cancel" or Escape changes nothing.

- Choose a palette and a color (keys 1 to 6), and tap cords or drag along a band. Without a mouse, the arrows go from cord to cord, and Space colors one.
- "Mirror" reflects a band's left half onto its right. A band is moved by its handle, and a copy goes just to its right, which is next in the panel's list. Resizing adds or removes cords on the right, and new ones take the last cord's color.
- There are 1 to 12 bands of 4 to 40 cords, and at most 240 cords. Each band has one length, a whole number from 200 to 820 rows. You can edit past a limit, but can't hang the result, and the panel names the limit.
- With "Strew stones" on, you get the seed's strewn stones, less those whose middle is below the longest cord's end. Otherwise the wall is bare.
- The cutting list has the number of cords and the total rows of each color in use. A total is left as a dash while one of its bands has no valid length.

"Hang it" keeps the seed, and none of the earlier taps. The hanging waits near the bar until "Plait on", the maker never calls colors in it, and the camera fits it when it's finished. If you were holding a color that you left out, the tray's first that you threaded is chosen. Choose one that you left out, and it's said not to be threaded. "New hanging" and "Hang another" still draw by lot, with the next seed and the next palette.

## Links

"Copy link" copies an address that holds the whole hanging as it stands, after its `#`. It opens paused at that row, with "Plait on", or whole if it had finished. A hanging of 100 taps takes about 4,000 characters, and there's no limit on taps.

A link holds how the hanging began and each tap and undo, and opening it makes those again, while the page shows its progress. That takes about a second for a hanging that was left alone, and took 4 to 19 seconds for 100 taps among 240 cords. The chosen color comes with it, and the maker carries on as she would have.

- The page's own address holds a hanging that's been worked on. It's rewritten, adding nothing to Back, when you hang it, at each accepted tap or undo, on pausing and on finishing. It becomes `/` when a hanging that's drawn by lot takes its place.
- A link that's cut short, or holds something that you couldn't have made, is refused whole. So is one with a tap more than 5,000 cord spacings below the bar, which only a window over twelve times as tall as it's wide could show. A fresh hanging starts, and the page says "That link can't be opened."
- A link that's pasted over a hanging that's been worked on asks "Discard this hanging?" first. If it can't be opened, that hanging stays.

## Keeping a hanging

A hanging is **worked on** if you threaded it or opened it from a link, or once a request, a drop or a lift of yours has been accepted in it, even after it has finished. Refused taps and the maker's requests don't count, and each hanging that's drawn by lot starts afresh.

- One that's worked on stays, unfaded, when it's finished. Any other gives way to the next after 16 seconds, unless it's paused or the camera is moved.
- On one that's worked on, "New hanging", Shift+N, "Hang another" and "Hang it" first ask "Discard this hanging?". The plaiting, taps and the other keys wait for the answer, and Escape keeps it.
- A reload brings back one that's worked on, as it was when the address was last rewritten.

## The rules

Distances are in cord spacings, and are measured where a cord enters a row. The curve that's drawn between two rows isn't covered.

Length is counted in rows, so crossing the wall uses no extra cord. A strewn stone may be taken away when there's no way past it, but one that you dropped never is. That happens as the plan reaches it, so a call or a drop below it may take it away early. An undo in that row brings it back.

### Proved

For all of these, which button or key does what, and how the result is drawn, are only tested.

These hold of every row that's plaited or planned, whatever the planner proposes:

- **Every strand is accounted for.** The cords that leave any band, or any run of bands, are the ones that entered it. The next row takes them in the same order, less those that are used up, so no split or merge can lose, double or reorder one. Every cord is in exactly one band.
- **Only neighbors cross.** On the wall, one cord gets past another only by crossing it. They have to be in one band, at most 3 apart, with no cord between them.
- **No cord leaps, kinks or is crushed.** Cords are on the wall, in order, and at least 0.6 apart. Apart from a crossing, a cord moves sideways by at most 2 in a row.
- **No cord lies on a stone.** Its middle is at least 0.5 from the edge of every stone that's on the wall.
- **No branch is under four cords** as it splits off. A band can dwindle below that as its cords end.
- **A cord ends when its length is used up.** Length is counted in rows, and each cord is in exactly that many, from the bar down.

These hold of what a person or the maker does:

- **A request is accepted only if a matching cord arrives in time.** It has to be for a row that isn't plaited yet, and the plan has to put a cord of that color within 1 of the spot. That cord comes down from the rows above, within the limits on any other. An accepted tap promises just the color and the spot that were tapped. A request that could be met may still be refused, as "Only tested" says.
- **Nothing is undone.** Until another hanging begins, no tap, frame or turn of the maker's withdraws a promise or changes a plaited row. The one exception, "Undo", is below. Plaiting takes the next row just as it was planned.
- **A hanging that you've worked on stays.** It's worked on once you've threaded it, opened it from a link or had a tap accepted in it. A refused tap, a frame or a move of the camera doesn't count. From then on it never fades out, and the page replaces it only after a yes to its question. That everything waits for the answer is only tested.
- **A refusal leaves the hanging as it was.** Three of the reasons for refusing a color are always true: that the row is plaited already, that no such cord is threaded, and that none is long enough. That no cord "can get there in time" isn't proved, and can be false.
- **A tap on a lit dot is never told that something is in the way.** That's for a tap at the dot's middle, and it can still be refused for another reason. That the right dots are lit is only tested.
- **The hint says to tap a color's dots just when one is lit.** What it says otherwise is only tested.
- **A stone that no cord has to move for is accepted,** unless a stone, a promise or the wall's edge is in its way. That's for one that's wholly below the plaiting, and that the planned rows already run past. Farther down, it's only tested.
- **Stones stay put.** A stone that you dropped stays until you pick it up or undo its drop. A strewn one goes by itself only if the plan, as it first gets there, would run a cord through it. A drop adds its stone, and a drop or a call takes away none but those that the plan without it would lose in that way, by the time that it got to the tap. A lift removes just that stone, and the maker moves none.

These hold of "Undo":

- **It takes back only your own accepted taps, newest first.** Each accepted tap goes on top of a list, which no refused tap, frame or turn of the maker's changes. An undo takes off just the newest. If that was a call, it withdraws that one promise, and otherwise none. It changes no plaited row, and neither your hand nor the pace, and the hanging stays worked on.
- **Before another row is plaited, the stones and the promises go back to just what they were,** as do the routes and the number of planned rows. That each of those rows comes back exactly is only tested.
- **After another row, undoing a drop or a lift moves just that stone,** and undoing a call moves none.
- **An undo that's refused changes nothing.** It's "too late" exactly when the plaiting has since reached the called spot or the top of the stone. Until then, a call can always be undone, and so can a stone before another row is plaited. That a stone's later undo is accepted when it could be, and the reason that's given if it isn't, are only tested.

These hold of threading and links:

- **What hangs is what you threaded.** The cords have your colors and lengths, in your order, for as long as the hanging is shown, and the maker calls no color in it. That they're gathered into your bands at the bar is only tested.
- **A color that you left out gives way to the tray's first that you threaded,** as the hanging begins. Any other tool stays in your hand.
- **The panel's edits can be hung exactly when they're within the limits,** and then with the colors and lengths that were entered. Any limit that the panel names really is broken. No link can hold a threading that's outside the limits.
- **Coloring a cord changes no other,** and "Mirror" and resizing do as they say above. Which cord a pointer or a key is on, moving, copying, removing and the cutting list are only tested.
- **A bare wall starts with no stone,** and a strewn one with none whose middle is below the longest cord's end. That it has the rest of the seed's is only tested.
- **A link reads back as the record that was written into it.** That the record has every tap, so that a link that you copied will open, is only tested.

And these are proved as far as they say:

- **Cords are shared by room.** Given the room on each side of a stone, the two shares add up to the band. If it divides, each share is in proportion to its room, to the nearest cord. It always divides if both would be at least four cords, and the tighter side never gets more.
- **Those shares are the ones that are plaited,** whenever the planner judges that the cords can get by that way. The band is divided into exactly those branches, the gap between them stays open until they're level with the stone, and the cloth's rows have the planner's places and gaps. On the way, a branch may merge on its other side, divide again or lose cords. Each of those steps is proved by itself. That the planner takes them for every stone, and keeps to its choice, is only tested, as are finding the nearest band, measuring the room and that judgment.
- **A chalk figure counts the band that passes the stone** on that side, in the planned row that's level with it. Which stones get figures is only tested.

### Checked as it runs

The rules about rows hold because each proposal is checked on every call. That a proposal passes is only tested.

- A request, a drop, a lift or a stone's undo whose plan would break a rule or a promise is refused whole.
- An undo in the tap's own row works the old plan out again, since keeping its rows would take megabytes for each tap. If that broke a rule, the page would panic. In thousands of such undos, in 600 hangings, every row came back exactly.
- Plaiting can't be refused. If the cords find no way past a strewn stone, it's taken away as the plan reaches it, 150 rows ahead or at a tap below it. That happened in one of 3,000 hangings that were left alone (`/?seed=1597`), and in one of 460 where stones were dropped in heaps. It happened in 4 of 10,000 random threadings. If the planner's row broke another rule, the page would panic, which no test has seen, nor 20,000 random threadings, most of them with stones and requests in their way.

A link is checked each time that it's opened. Its checksum has to match, and each of its taps and undos has to be accepted again, by the code that takes yours. Then a 32-bit fingerprint of every plaited and planned row, the stones and the promises has to match the link's. So if a later planner would plait it in another way, it's refused. That's why each tap gets the planner's plain search first, which never changes, and the fuller ones only if that refuses it. The maker uses only the plain one.

### Only tested

- **That a request or a stone is accepted when it could be.** A color is granted wherever the plan already has it, and before any cord ends, a first request is granted wherever the dots say so. A stone that's moved below every promise changes nothing on the way to them. The search for a route agrees with an exhaustive one for a single request in one band. One accent cord keeps any calls that lie along a way it could go, in any order. With up to three such cords, 1 of 25,107 such calls was refused, where two cords each had to give way to the other. The search can also miss a way that depends on where cords end. A tap on a lit dot is seldom refused (4 of 2,921 in 40 hangings, and none of 391 after a call for the only gold cord). A dark dot may be accepted, if the band bends or two promised cords trade their promises. A refusal waits for every search, and among 100 waiting promises that can take six times as long as the first alone.
- **How often a stone finds room.** The way past each stone is chosen once, as it comes into sight, so a stone may be refused that other choices would have left room for. In 200 hangings drawn by lot, about 2 in 100 beads and 6 in 100 pebbles were refused for too little room (41 of 2,423 and 138 of 2,273 that had a free spot). At the start of seed 70, on a grid from y = 150 to 290, it's 16 of 493 beads and 49 of 464 pebbles.
- **How far a band bends.** It moves at most 0.7 sideways in a row. A lone band of 24 on a bare wall reaches about 35 to either side in 40 rows, 90 in 120 rows, and anywhere from x = 30 to 350 in 250. With 470 rows to go, every band that was tried reached all of that range. Only the band that's nearest to a spot makes for it, whatever its colors. It doesn't look for a way around stones or other bands, or make room by moving them, so among those a call can be refused that some other bend would have met.
- **Measuring the room, and overriding the shares.** Where they would crush cords against another stone's opening or the edge of the wall, or shove them aside too fast, the cords part at the nearest position that doesn't. In the hangings that are tested, that's at most two splits in each.
- **That a seed and the same taps at the same rows plait the same hanging,** against a record of two.
- **When the address is rewritten,** a link's length, that the page answers while one opens, and that the camera fits a finished hanging. Links have been tried only in Chromium, and between that and native code.
- **That bands merge when they touch,** and that one cord of each crossing is on top.
- **Turning a click or a key into a spot on the wall,** telling a double press from two, and the other reasons that are given for a refusal.
- **All that's drawn or written.** The page's tests look in the picture for crossings, the bar, stones, shadows, loose ends, tips, chalk and its figures, rings and flowers, and measure where a refusal's reason stands. They use a software GPU, and it hasn't been run on a real one, or with a real screen reader.

## The code

It's in site/src. A planner proposes rows, and a small proved core decides. The claims in `hanging` and `world` carry its rules up to what the page calls.

| | |
|-|-|
| The proved rules | `cord`, `row`, `lay`, `cloth`, `room` and `figures` |
| Where bands run | `course`, `steering` and `parting`, among the `stones` |
| Which cords cross | `pattern`, `route`, `maze`, `rota` and `draft`, which `hanging` puts together |
| Play | `world`, `origin`, `hand`, `history`, `dots`, `maker` and `camera` |
| Threading | `threading` and `sketch`, which `panel`, `bands` and `swatch` show |
| Links | `record`, `link` and `replay`. saved/ has the layout that old links rely on |
| The page | `app`, `stage`, `toolbar`, `callout`, `tally`, `keys`, `presses`, `opening` and `copier` |
| Drawing | art/, starting from `painter` |

The page uses Stet's look, icons, dialog, floating, toasts, tooltips, shortcuts, list_keys, extra/gestures, extra/sortable and extra/data_table. It leaves extra/zoomable, which scales a finished picture, since here the camera follows the plaiting and the cords are redrawn at each zoom. It leaves `gestures.Taps`, which allows a double click less time than a desktop does. Toasts are only for news of a link. They pile up in a corner and take the pointer, and a refusal belongs beside its tap, as an undo's answer does above its button.
