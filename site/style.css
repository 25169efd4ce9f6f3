@import "stet/look";

@palette { color: #e9b85a; gray: cool }

:root { --radius: 12px; --glass: rgb(14 16 26 / 0.84); }
html, body { margin: 0; height: 100%; overflow: hidden; background: #141828; }
canvas { position: fixed; inset: 0; width: 100%; height: 100%; touch-action: none; cursor: crosshair; }

.notice { position: fixed; inset: 40% 1rem auto; text-align: center; }

/* The cross that the keys aim. */
.aim { position: fixed; width: 21px; height: 21px; translate: -50% -50%; background: linear-gradient(white 0 0) center / 100% 3px no-repeat, linear-gradient(white 0 0) center / 3px 100% no-repeat; filter: drop-shadow(0 0 2px black); pointer-events: none; }

/* Only the tray takes the pointer, so the wall can be tapped on either side of it. */
.toolbar { position: fixed; inset: auto 0.5rem 0.9rem; display: grid; justify-items: center; gap: 0.45rem; pointer-events: none; }
.toolbar > button { pointer-events: auto; }
.hint { margin: 0; padding: 0.2rem 0.8rem; border-radius: 1rem; background: var(--glass); font-size: 0.875rem; text-align: center; }
.hint.keys { display: none; }
main:has(:focus-visible) .hint.keys { display: block; }
.tray { display: flex; flex-wrap: wrap; justify-content: center; gap: 0.4rem 1.2rem; padding: 0.55rem 1rem; border: 1px solid rgb(255 255 255 / 0.1); border-radius: 1.8rem; background: var(--glass); pointer-events: auto; }
.tray > div { display: flex; align-items: center; gap: 0.3rem; }

/* Each tool looks like the thing that it places. A swatch is a ball of the cord. */
.tool { width: 2rem; height: 2rem; min-height: 0; margin: 0.15rem; padding: 0; border-radius: 50%; cursor: pointer; box-shadow: inset -3px -4px 7px rgb(0 0 0 / 0.35); transition: scale 0.15s; }
.tool:hover { scale: 1.1; }
.tool[aria-pressed="true"] { outline: 2px solid white; outline-offset: 2px; }
.tool:focus-visible { outline: 2px dashed white; outline-offset: 2px; }
.swatch { background-image: repeating-linear-gradient(55deg, transparent 0 3px, rgb(0 0 0 / 0.16) 3px 4.5px); }
.pebble { width: 2.3rem; border-radius: 58% 42% 52% 48% / 54% 50% 50% 46%; background: linear-gradient(115deg, #a9adb1 52%, #eee 54% 58%, #8d9297 60%); }
.bead { width: 1.4rem; height: 1.4rem; margin: 0.45rem; background: radial-gradient(circle at 32% 28%, white 8%, transparent 20%), radial-gradient(circle at 62% 62%, #111 15%, #6fd0e0 20%); }

/* Why a tap was refused. The next tap goes through it. */
.callout { min-width: 0; padding: 0; border: 0; border-radius: var(--radius); background: none; pointer-events: none; }
.callout p { box-sizing: border-box; margin: 0; padding: 0.4rem 0.8rem; border: 1px solid rgb(255 255 255 / 0.25); border-radius: var(--radius); background: rgb(14 16 26); font-size: 0.875rem; text-align: center; text-wrap: balance; }

.tally { position: fixed; top: 0.55rem; left: 0.75rem; max-width: calc(100% - 1.5rem); display: flex; flex-wrap: wrap; align-items: baseline; gap: 0 0.9rem; padding: 0.2rem 0.9rem; border-radius: 1.1rem; background: var(--glass); pointer-events: none; }
.tally h1 { margin: 0; font: italic 600 1.05rem/1.6 Georgia, serif; letter-spacing: 0; color: #f6e3b8; }
.tally ul { display: flex; gap: 0.9rem; margin: 0; padding: 0; list-style: none; font-size: 0.85rem; font-variant-numeric: tabular-nums; color: var(--muted-foreground); }
.tally li { margin: 0; }
