@import "stet/look";

@palette { color: #e9b85a; gray: cool }

:root { --radius: 12px; --glass: rgb(14 16 26 / 0.84); }
html, body { margin: 0; height: 100%; overflow: hidden; background: #141828; }
canvas { position: fixed; inset: 0; width: 100%; height: 100%; touch-action: none; cursor: crosshair; }

.notice { position: fixed; inset: 40% 1rem auto; text-align: center; }

/* The cross that the keys aim. */
.aim { position: fixed; width: 21px; height: 21px; translate: -50% -50%; background: linear-gradient(white 0 0) center / 100% 3px no-repeat, linear-gradient(white 0 0) center / 3px 100% no-repeat; filter: drop-shadow(0 0 2px black); pointer-events: none; }

/* Only the tray takes the pointer, so the wall can be tapped on either side of it. */
.toolbar { position: fixed; inset: auto 0.5rem 0.9rem; display: grid; justify-items: center; gap: 0.45rem; pointer-events: none; }
.toolbar > button { pointer-events: auto; }
.hint { margin: 0; padding: 0.2rem 0.8rem; border-radius: 1rem; background: var(--glass); font-size: 0.875rem; text-align: center; }
.hint.keys { display: none; }
main:has(:focus-visible) .hint.keys { display: block; }
.tray { display: flex; flex-wrap: wrap; justify-content: center; gap: 0.4rem 1.2rem; padding: 0.55rem 1rem; border: 1px solid rgb(255 255 255 / 0.1); border-radius: 1.8rem; background: var(--glass); pointer-events: auto; }
@media (max-width: 420px) { .tray { column-gap: 0.6rem; padding-inline: 0.5rem; } }
.tray > div { display: flex; align-items: center; gap: 0.3rem; }
@media (max-width: 370px) { .tray > div { gap: 0; } }

/* Each tool looks like the thing that it places. A swatch is a ball of the cord. */
.tool { width: 2rem; height: 2rem; min-height: 0; margin: 0.15rem; padding: 0; border-radius: 50%; cursor: pointer; box-shadow: inset -3px -4px 7px rgb(0 0 0 / 0.35); transition: scale 0.15s; }
.tool:hover { scale: 1.1; }
.tool[aria-pressed="true"] { outline: 2px solid white; outline-offset: 2px; }
.tool:focus-visible { outline: 2px dashed white; outline-offset: 2px; }
.swatch { background-image: repeating-linear-gradient(55deg, transparent 0 3px, rgb(0 0 0 / 0.16) 3px 4.5px); }
.pebble { width: 2.3rem; border-radius: 58% 42% 52% 48% / 54% 50% 50% 46%; background: linear-gradient(115deg, #a9adb1 52%, #eee 54% 58%, #8d9297 60%); }
.bead { width: 1.4rem; height: 1.4rem; margin: 0.45rem; background: radial-gradient(circle at 32% 28%, white 8%, transparent 20%), radial-gradient(circle at 62% 62%, #111 15%, #6fd0e0 20%); }

/* Why a tap was refused. The next tap goes through it. */
.callout { min-width: 0; padding: 0; border: 0; border-radius: var(--radius); background: none; pointer-events: none; }
.callout p { box-sizing: border-box; margin: 0; padding: 0.4rem 0.8rem; border: 1px solid rgb(255 255 255 / 0.25); border-radius: var(--radius); background: rgb(14 16 26); font-size: 0.875rem; text-align: center; text-wrap: balance; }

/* News of a link shows at the top, clear of the tray. */
.toasts { --toasts-inset: 4.5rem 0.75rem auto auto; }

/* Most links open before this has faded in. */
.opening { width: 18rem; text-align: center; animation: appear 0.2s 0.3s both; }
.opening label { outline: none; }
.opening::backdrop { background: #141828; animation: none; transition: none; }
@keyframes appear { from { opacity: 0; } }

.tally { position: fixed; top: 0.55rem; left: 0.75rem; max-width: calc(100% - 1.5rem); display: flex; flex-wrap: wrap; align-items: baseline; gap: 0 0.9rem; padding: 0.2rem 0.9rem; border-radius: 1.1rem; background: var(--glass); pointer-events: none; }
.tally h1 { margin: 0; font: italic 600 1.05rem/1.6 Georgia, serif; letter-spacing: 0; color: #f6e3b8; }
.tally ul { display: flex; gap: 0.9rem; margin: 0; padding: 0; list-style: none; font-size: 0.85rem; font-variant-numeric: tabular-nums; color: var(--muted-foreground); }
.tally li { margin: 0; }

/* A length of twisted cord. */
.yarn { display: inline-block; background-image: linear-gradient(90deg, rgb(0 0 0 / 0.4), transparent 35% 60%, rgb(0 0 0 / 0.45)), repeating-linear-gradient(145deg, transparent 0 4px, rgb(0 0 0 / 0.16) 4px 6px); }

/* The threading panel. Only its body scrolls, so the limits and the buttons stay in view. */
.panel { display: grid; grid-template: auto minmax(0, 1fr) auto / minmax(0, 1fr); gap: 0; width: min(70rem, 100% - 2rem); max-width: none; height: min(52rem, 100% - 2rem); max-height: none; margin: auto; padding: 0; overflow: hidden; --oak: linear-gradient(#d9a56c, #a9733d 70%, #6d4823); }
.panel > header, .panel > footer { display: flex; flex-flow: row wrap; gap: 0.4rem 0.75rem; margin: 0; padding: 0.7rem 1.25rem; }
.panel > header { align-items: baseline; justify-content: space-between; border-bottom: 1px solid var(--border); }
.panel > footer { align-items: center; justify-content: end; border-top: 1px solid var(--border); }
.panel > footer p { flex: 1 1 0; font-size: 0.875rem; color: #ffb4a4; }
.panel p { margin: 0; }
.panel h2 { margin: 0; font: italic 600 1.3rem/1.4 Georgia, serif; letter-spacing: 0; color: #f6e3b8; }
.panel h3, .panel legend { margin: 0; font-size: 0.875rem; font-weight: 600; }
.panel .body { display: grid; grid-template-columns: minmax(0, 1fr) 18rem; gap: 1.5rem; margin: 0; padding: 0 1.25rem; overflow-y: auto; scroll-padding-block: 6rem 1rem; }
.panel .body > * { display: grid; grid-template-columns: minmax(0, 1fr); gap: 0.75rem; align-self: start; padding-block: 1rem; }
@media (min-width: 801px) and (min-height: 720px) { .panel aside { position: sticky; top: 0; } }

.palettes { display: grid; grid-template-columns: repeat(auto-fit, minmax(8.5rem, 1fr)); gap: 0.5rem; margin: 0; padding: 0; border: 0; }
.palettes legend { margin-bottom: 0.4rem; padding: 0; }
.palettes label { display: flex; align-items: center; gap: 0.45rem; margin: 0; padding: 0.5rem 0.6rem; border: 1px solid var(--border); border-radius: var(--radius); cursor: pointer; }
.palettes label:has(:checked) { border-color: var(--primary); background: var(--ground); }
.sample { display: flex; margin-left: auto; }
.sample .yarn { width: 6px; height: 1.5rem; border-radius: 3px; }

.by-keys { display: none; }
@media (hover: hover) { .by-keys { display: inline; } }
.panel .body p { font-size: 0.875rem; }

/* The colors stay at hand while the bands scroll under them. */
.brushes { position: sticky; top: 0; z-index: 2; display: grid; grid-template-columns: repeat(6, minmax(0, 1fr)); gap: 0.25rem; padding-block: 0.4rem; background: var(--popover); }
.brushes button { display: flex; align-items: center; justify-content: center; gap: 0.1rem 0.45rem; padding: 0.35rem 0; border: 2px solid transparent; border-radius: var(--radius); font-size: 0.8rem; cursor: pointer; }
.brushes [aria-pressed="true"] { border-color: white; background: var(--ground); }
.brushes .yarn { width: 1.7rem; height: 1.7rem; border-radius: 50%; }

.bands > li { position: relative; display: block; padding: 0.5rem 0.7rem 0.6rem; border: 1px solid var(--border); border-radius: var(--radius); background: var(--ground); }
.bands > li > button { position: absolute; top: 0.5rem; left: 0.25rem; }
.controls, .controls > div, .controls label { display: flex; align-items: center; gap: 0.3rem 0.6rem; margin: 0; }
.controls { flex-wrap: wrap; justify-content: space-between; margin-bottom: 0.4rem; }
.controls h3 { padding-left: 1.75rem; line-height: 2rem; }
.controls label { gap: 0.35rem; font-size: 0.875rem; font-weight: 400; }
.controls input { width: 4.2rem; padding-inline: 0.55rem 0.3rem; }
.controls .deeds { gap: 0; }

/* Each cord hangs from its own stretch of the bar, so a wide band can wrap. A finger that moves up or down scrolls. */
.cords { display: grid; grid-template-columns: repeat(auto-fill, 1.75rem); row-gap: 0.4rem; touch-action: pan-y pinch-zoom; user-select: none; cursor: crosshair; }
.cords button { display: grid; justify-items: center; height: 3.5rem; min-width: 0; min-height: 0; padding: 0; border-radius: 0; background: var(--oak) 0 4px / 100% 9px no-repeat; cursor: inherit; }
.cords button:focus-visible { outline: 2px solid white; outline-offset: -1px; border-radius: 6px; }
.cords .yarn { position: relative; width: 1.1rem; height: 3rem; border-radius: 0.55rem; box-shadow: 2px 3px 4px rgb(0 0 0 / 0.5); }
.cords .yarn::after { content: ""; position: absolute; inset: auto 3px -6px; height: 10px; border-radius: 2px 2px 6px 6px; background: linear-gradient(90deg, #8a6424, #ffe2a0 40%, #a97c2c); }
@media (hover: hover) { .cords button:hover .yarn { filter: brightness(1.2); } }

.preview { position: relative; display: flex; justify-content: center; gap: min(3px, 1%); height: 9rem; padding: 0.6rem 0.9rem; border-radius: var(--radius); background: var(--ground); overflow: hidden; }
.preview::before { content: ""; position: absolute; inset: 0.75rem 0.4rem auto; height: 6px; border-radius: 3px; background: var(--oak); }
.preview > div { position: relative; display: flex; flex-basis: 0; min-width: 0; border-bottom: 2px solid #e9b85a; }
.preview .yarn { flex: 1; background-image: repeating-linear-gradient(transparent 0 3px, rgb(0 0 0 / 0.14) 3px 4px); }
.cuts .yarn { width: 0.6rem; height: 1.1rem; margin-right: 0.5rem; border-radius: 0.3rem; vertical-align: middle; }

@media (max-width: 800px) {
  .panel .body { display: block; padding-inline: 0.75rem; }
  .panel > header, .panel > footer { padding-inline: 0.75rem; }
  .brushes button { flex-direction: column; }
}

@media (max-width: 600px), (max-height: 500px) {
  .panel { width: 100%; height: 100%; border: 0; border-radius: 0; }
}
