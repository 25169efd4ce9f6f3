@import "stet/look";

@palette { color: #e9b85a; gray: cool }

:root { --radius: 12px; --glass: rgb(14 16 26 / 0.84); }
html, body { margin: 0; height: 100%; overflow: hidden; background: #141828; }
canvas { position: fixed; inset: 0; width: 100%; height: 100%; touch-action: none; cursor: crosshair; }

.notice { position: fixed; inset: 40% 1rem auto; text-align: center; }
.go-back { position: fixed; top: 1rem; left: 50%; translate: -50%; }
