@import "stet/look";

@palette { color: #d9a441; gray: warm }

:root {
  color-scheme: dark;
  --font-size: 15px;
  --font-heading: "Iowan Old Style", "Palatino Linotype", Palatino, Georgia, "Liberation Serif", serif;
}

canvas { display: block; width: 100% }
#stage { aspect-ratio: 600 / 390 }
#sheet { aspect-ratio: 560 / 300 }
.lap canvas { aspect-ratio: 480 / 270 }

body { min-height: 100dvh; background: radial-gradient(ellipse at 40% 35%, #33222b, #171117 75%) fixed }

.house { background: none; max-width: 100rem; margin: 0 auto; padding: 0.6rem 1.5rem 1rem }
.boards { padding: 0.8rem 0 0 }
.scene {
  display: grid;
  grid-template-columns: minmax(0, 1.538fr) minmax(0, 1.867fr);
  gap: 0.9rem 1.5rem;
}
.unrolled { grid-column: 1 / -1 }
.masthead { display: flex; flex-wrap: wrap; align-items: center; gap: 0.5rem 1.5rem }
.masthead h1 { margin: 0; font-size: 1.6rem; font-style: italic; letter-spacing: 0; color: #f0cd86 }
.heading { display: flex; align-items: start; gap: 0.4rem }
.heading > button { flex: none }
.billing { flex: 1; min-width: 0 }
.billing h2 { margin: 0; overflow-wrap: anywhere; font: bold 1.4rem var(--font-heading); letter-spacing: 0 }
.billing p { margin: 0.1rem 0 0; color: #cdbfb4 }

/* The scenes and their stars */

.extras { --gap: 0 }
.masthead [role="tablist"] { margin-inline: auto; gap: 0; border: 0 }
.masthead [role="tab"] { height: auto; padding: 0.2rem 0.6rem 0.35rem }
.ticket { display: grid; justify-items: center; font: bold 1.1rem/1.2 var(--font-heading) }
.masthead [role="tab"]:last-child { position: relative }
.masthead [role="tab"]:last-child .ticket::before { content: ""; position: absolute; inset: 0 }
.ticket svg { margin-top: 0.1rem }
.ticket small { font: 0.72rem/1.3 var(--font-sans); color: inherit }
.stars { font-size: 0.65rem; color: #55454c; white-space: nowrap }
.stars .earned { color: #ffd76a }

.goals { grid-column: 1 / -1; display: flex; flex-wrap: wrap; gap: 0 1rem; margin: 0; padding: 0; list-style: none; color: #b3a6a0 }
.goals li { margin: 0 }
.goals .met { color: #ffd76a }

.curtain-call {
  position: absolute;
  top: 17%;
  right: 8%;
  width: 38%;
  min-width: 10.5rem;
  padding: 0.6rem 0.8rem 0.9rem;
  border: 3px double #a97c2c;
  border-radius: 6px;
  background: #fbf1dc;
  color: #3a2118;
  text-align: center;
  box-shadow: 0 6px 18px rgb(0 0 0 / 0.4);
  animation: lower 0.5s ease-out;
}
.curtain-call .stars { font-size: 1.7rem; line-height: 1; color: #dccfb4 }
.curtain-call .earned { color: #e0951a }
.curtain-call h3 { margin: 0; font: italic bold 1.4rem var(--font-heading) }
.curtain-call p { margin: 0.1rem 0 0.5rem; font-size: 0.9rem }
@keyframes lower { from { opacity: 0; translate: 0 -25% } }
@media (prefers-reduced-motion) { .curtain-call { animation: none } }

/* A friend's show */

.watching { justify-content: center; margin-top: 0.6rem; padding: 0.4rem 0.9rem; border-radius: 8px; background: rgb(143 155 255 / 0.16) }
.watching p { margin: 0; text-align: center }
.is-watching .scene .drawable { cursor: default }
.is-watching { --bars: 15.5rem }

/* The theater */

.theater { display: grid; gap: 0.7rem; align-content: start }
.playhouse { position: relative }
.playhouse canvas { border-radius: 10px; box-shadow: 0 12px 30px rgb(0 0 0 / 0.5) }
.play { min-width: 6.5rem }

.crank {
  position: absolute;
  right: 5%;
  bottom: -2.5%;
  width: 17%;
  border-radius: 50%;
  cursor: grab;
  touch-action: none;
  user-select: none;
}
.crank:active { cursor: grabbing }
.crank svg { display: block; width: 100%; filter: drop-shadow(0 3px 4px rgb(0 0 0 / 0.6)) }

.lights-down .scene { grid-template-columns: minmax(0, max(30rem, (100dvh - var(--bars, 12rem)) * 1.538)); justify-content: center }
.lights-down :is(.outlook, .desk, .unrolled, .bench, .heading p, .heading > button) { display: none }
.lights-down .heading { text-align: center }
.lights-down .playhouse .drawable { cursor: default }
.lights-down .curtain-call { width: 28% }

/* The light table */

.desk { display: grid; gap: 0.7rem; align-content: start }
.desk canvas { border-radius: 10px; box-shadow: 0 0 40px rgb(255 226 160 / 0.16) }

.glass { position: relative }
.advice { position: absolute; inset: 8% 0 auto; margin: 0; text-align: center; pointer-events: none; font: italic 1.15rem var(--font-heading); color: #6b5a38 }

.drawable { cursor: crosshair; touch-action: none; user-select: none }
.drawable.move, .drawable.bend { cursor: move }
.drawable.eraser { cursor: pointer }
.drawable.placing { cursor: crosshair }
.drawable.arranging { cursor: move }
.playhouse .drawable:is(.placing, .arranging) { cursor: default }
/* A finger has to be able to scroll the page from somewhere. */
.playhouse .drawable { touch-action: pan-y }

.history { --gap: 0 }

.outlook { display: grid; grid-template-columns: 1fr auto; gap: 0.4rem 1rem; align-items: center; align-self: end }
.inkwell { display: grid; gap: 0.25rem; width: 8.5rem; font-variant-numeric: tabular-nums }
.inkwell.dry { color: #ff9c86 }
.gauge { position: relative; height: 0.55rem; border-radius: 1rem; background: #3b2e35 }
.gauge .level { display: block; height: 100%; border-radius: inherit; background: #8f9bff }
.dry .level { background: #ff9c86 }
.gauge .notch { position: absolute; top: -3px; bottom: -3px; width: 2px; background: #ffd76a }

.verdict {
  margin: 0;
  padding: 0.45rem 0.9rem;
  border-radius: 8px;
  background: rgb(240 110 90 / 0.14);
  color: #ffc0b0;
  font: italic 1.15rem/1.4 var(--font-heading);
}
.verdict.is-home { background: rgb(120 200 130 / 0.15); color: #bfeac2 }

/* The laps and the limits */

.unrolled { display: flex; gap: 1rem 1.5rem; justify-content: space-between; align-items: start }
.laps { flex: 1; display: grid; grid-auto-flow: column; grid-auto-columns: minmax(0, 17rem); gap: 0.5rem }

.lap { display: flex; flex-direction: column; align-items: stretch; justify-content: start; gap: 0; padding: 0; overflow: hidden; border-radius: 8px; background: #2c2228; text-align: start }
.lap:hover { background: #3b2e35 }
.lap[aria-pressed="true"] { box-shadow: 0 0 0 3px var(--lap) }
.lap.unreached canvas { opacity: 0.8 }
.lap .played { display: block; height: 3px; margin-top: -3px; position: relative; background: #ffd76a }
.lap .caption { display: flex; flex-wrap: wrap; align-items: center; gap: 0 0.5rem; padding: 0.35rem 0.5rem; font-size: 0.85rem }
.lap b { padding: 0 0.45rem; border-radius: 1rem; background: color-mix(in srgb, var(--lap) 80%, black); color: white }
.lap.clear .summary { color: #bfeac2 }
.lap.stopped .summary { color: #ffc0b0 }
.lap.unreached .summary { color: #b3a6a0 }

.limits { flex: none; width: 12.5rem }
.limits h3 { margin: 0 0 0.3rem; font: italic 1.1rem var(--font-heading); color: #f0cd86 }
.limits dl { display: block; margin: 0 0 0.3rem }
.limits dl div { display: flex; justify-content: space-between; border-bottom: 1px solid #3b2e35; line-height: 1.7 }
.limits dt { color: #cdbfb4 }
.limits dd { margin: 0; font-weight: bold }

/* The workbench */

.bench { padding: 0.55rem 0.8rem 0.7rem; border: 1px solid #4a3826; border-radius: 8px; background: #261d22; outline: none }
.bench label { gap: 0.15rem; font-size: 0.8rem; font-weight: normal; color: #cdbfb4 }
.settings { display: flex; flex-wrap: wrap; align-items: end; gap: 0.5rem 0.8rem }
.settings .title { position: relative; flex: 1 1 12.5rem }
.settings .title input { width: 100%; font: bold 1.05rem var(--font-heading) }
.refusal { width: 100%; margin: 0; padding: 0.3rem 0.7rem; border-radius: 6px; background: rgb(240 110 90 / 0.14); color: #ffc0b0; font: italic 1.05rem/1.3 var(--font-heading) }
/* A press can save or refuse the title, so neither the heading nor the reason may change the page's height. */
.house:not(.lights-down) .editable h2 { overflow-x: clip; text-overflow: ellipsis; white-space: nowrap; line-height: 1.15 }
.title .refusal { position: absolute; top: -0.25rem; width: max-content; padding: 0 0.4rem; background: #422829; font-size: 0.9rem; line-height: 1.4rem; pointer-events: none }
.stepper { display: flex; align-items: center; gap: 0.5rem; white-space: nowrap }

.send { display: flex; align-items: center; gap: 0.5rem 1rem }
.send p { flex: 1; display: flex; align-items: center; min-height: 2.7em; margin: 0; font: italic 1.05rem/1.3 var(--font-heading); color: #cdbfb4 }
.send .is-ready { color: #bfeac2 }

.modes [aria-pressed="true"] { color: #f0cd86 }
.toolbar { --gap: 0.5rem }
.toolbar .kinds button { flex-direction: column; gap: 0; height: auto; padding: 0.2rem 0.5rem; font-size: 0.75rem }

.pieces { display: grid; gap: 0.45rem }
.figures { display: flex; flex-direction: row; flex-wrap: wrap; align-items: end; gap: 0.4rem 0.6rem; max-width: none }
.figures h3 { min-width: 5.5rem; margin: 0 0 0.4rem; font: italic 1.15rem var(--font-heading); color: #f0cd86 }
.figures input { width: 5rem }
.figures .row { --gap: 0.2rem }
.pieces .how { display: flex; align-items: center; min-height: 3.7rem; margin: 0; font: italic 1.05rem var(--font-heading); color: #cdbfb4 }
.chips { --gap: 0.3rem; font-variant-numeric: tabular-nums }
.lap-picker { --gap: 0.3rem }
.lap-picker button { border-radius: 1rem; background: none; box-shadow: inset 0 0 0 1.5px var(--lap) }
.lap-picker [aria-pressed="true"] { background: color-mix(in srgb, var(--lap) 80%, black); color: white; font-weight: bold }
.chips [aria-pressed="true"] { box-shadow: 0 0 0 2px var(--lap) }
.lap-picker small { margin-inline-start: auto; color: #b3a6a0 }

/* The Workshop's shelf */

.workshop { outline: none }
.workshop > header { display: flex; flex-wrap: wrap; align-items: center; gap: 0.6rem 1.5rem; margin-bottom: 1.2rem }
.workshop .billing { flex-basis: 20rem }
.bare-shelf { padding: 4.5rem 1rem; border: 3px double #6b4d22; border-radius: 10px; text-align: center; color: #cdbfb4 }
.bare-shelf svg { width: 2.5rem; height: 2.5rem; color: #d9a441 }
.bare-shelf h3 { margin: 0.5rem 0 0.2rem; font: italic 1.4rem var(--font-heading); color: #f0cd86 }
.bare-shelf p { margin: 0 }

.shelf { display: grid; grid-template-columns: repeat(auto-fill, minmax(15rem, 1fr)); gap: 1.4rem 1.2rem; margin: 0; padding: 0; list-style: none }
.shelf li { display: grid; grid-template-rows: 1fr auto; margin: 0; border: 1px solid #6b4d22; border-bottom: 5px solid #7a4a30; border-radius: 8px 8px 3px 3px; background: #2c2228; box-shadow: 0 8px 18px rgb(0 0 0 / 0.4) }
.shelf li:hover { border-color: #d9a441 }
.shelf .row { --gap: 0.1rem; flex-wrap: nowrap; padding: 0 0.35rem 0.35rem 0.7rem }
.shelf .stars { margin-inline-end: 0.4rem; font-size: 0.95rem }
.shelf small { color: #b3a6a0 }
.poster { display: flex; flex-direction: column; align-items: stretch; justify-content: start; gap: 0; min-width: 0; padding: 0; border-radius: 7px 7px 0 0; overflow: hidden; text-align: start; white-space: normal }
.poster canvas { aspect-ratio: 480 / 334 }
.poster b { padding: 0.5rem 0.7rem 0; font: bold 1.1rem/1.25 var(--font-heading); overflow-wrap: anywhere }

/* Dialogs */

dialog h2 { font: italic bold 1.5rem var(--font-heading); color: #f0cd86 }
dialog.help { width: 44rem }
.help h2 { outline: none }
.help h3 { font: italic bold 1.2rem var(--font-heading); color: #f0cd86 }
.help li { margin-bottom: 0.5rem }
.help .shortcuts { display: block; columns: 12rem; column-gap: 2rem }

/* Smaller screens */

@media (max-width: 88rem) {
  .toolbar .modes + .segmented { order: 1; display: flex; width: 100% }
  .toolbar .modes + .segmented button { flex: auto }
}

/* The verdict changes while a line is being drawn, and mustn't push the belt from under the pointer. */
@media (max-width: 75rem) {
  .masthead { column-gap: 0.5rem }
  .masthead [role="tab"] { padding-inline: 0.35rem }
  .verdict { display: flex; align-items: center; height: 3.4rem; font-size: 1.05rem; line-height: 1.2 }
}

@media (max-width: 62rem) {
  .house { max-width: 46rem; padding-inline: 0.75rem }
  .masthead { gap: 0.2rem; justify-content: space-between }
  .masthead [role="tablist"] { order: 1; width: 100% }
  .masthead [role="tab"] { flex: 1; min-width: 0; padding-inline: 0; justify-content: center }
  .masthead [role="tab"]:last-child { flex: none; padding-inline: 0.2rem }
  .scene { grid-template-columns: minmax(0, 1fr) }
  .outlook, .desk, .unrolled { order: 1 }
  .unrolled { display: grid; justify-content: stretch }
  .laps { grid-auto-flow: row; grid-template-columns: repeat(auto-fit, minmax(8.5rem, 1fr)) }
  .limits { width: auto }
}

@media (max-width: 34rem) {
  .masthead h1 { font-size: 1.35rem; width: 100%; text-align: center }
  .ticket .stars { font-size: 0.55rem }
  .extras { margin-inline: auto }
  .outlook { grid-template-columns: minmax(0, 1fr) }
  .goals { gap: 0 0.6rem; font-size: 0.8rem }
  .inkwell { width: auto; grid-template-columns: 7rem 1fr; align-items: center }
  .advice { top: 6%; font-size: 0.9rem }
  .theater .row { --gap: 0.1rem }
  .theater .row button { padding-inline: 0.5rem }
  .play { min-width: 5.2rem }
  .toolbar .segmented { display: flex; width: 100% }
  .toolbar .segmented button { flex: 1; gap: 0.2rem; padding-inline: 0; font-size: 0.85rem }
  .toolbar .modes { width: auto; flex: 1 }
  .toolbar .modes + .kinds { display: grid; grid-template-columns: repeat(4, 1fr) }
  .toolbar .kinds button { gap: 0; font-size: 0.75rem }
  .send { flex-direction: column; align-items: stretch }
  .send p { min-height: 3.9em }
  .figures h3 { width: 100%; margin: 0 }
  .figures input { width: 4.2rem }
  .curtain-call, .lights-down .curtain-call { top: 4%; right: 3%; width: 48%; padding: 0.3rem }
}
