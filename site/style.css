@import "stet/look";

/* The build works out the page's colors from this one. `stet doc PAGE-PARTS.look` has the other settings, and the classes. */
@palette { color: #1f5f74; gray: warm }

:root {
  --font-heading: "Iowan Old Style", Charter, "Palatino Linotype", Georgia, serif;

  /* A plot looks like a page of a field notebook. */
  --paper: light-dark(#fdfaf1, #1d2224);
  --paper-grid: light-dark(#d5e3e2, #2f3b3f);
  --ink: light-dark(#1d4453, #b5dbe8);
  --gap-color: light-dark(#c62f2f, #ff8a80);
  --marked: light-dark(#b45f06, #f5b556);
  --alternative: light-dark(#23804f, #6fd39b);
  --off-course: light-dark(#6b3fb5, #c4a7ff);
}

.back { display: inline-flex; align-items: center; gap: 0.35rem; text-decoration: none }
.short-form { max-width: 34rem }
h1, .back, .alert { overflow-wrap: anywhere } /* A title or a name may have a word that's wider than a phone. */

.welcome { display: grid; gap: 2rem; max-width: 60rem; margin-inline: auto; padding: 8vh 1rem 2rem }
.welcome h1 { font-size: clamp(2rem, 5vw, 3rem) }

@media (min-width: 48rem) {
  .welcome { grid-template-columns: 22rem 1fr; align-items: start }
  .welcome > hgroup { grid-column: 1 / -1 }
}

.sign-in { width: 100%; max-width: 24rem; margin-inline: auto }
.signed-out { visibility: hidden }
.sign-in-again { width: 26rem; border: 0; background: none; box-shadow: none }
.sign-in-again[open] { display: grid; gap: 1rem }
.sign-in-again > .row { order: -1 }
.sign-in-again::backdrop { background: var(--background) }
fieldset[name=code] { display: contents }
.field-pair { display: grid; grid-template-columns: 8rem 1fr; gap: 1rem; align-items: start }
.field-pair.even { grid-template-columns: 1fr 1fr }

.badges { display: inline-flex; flex-wrap: wrap; gap: 0.35rem }
.remarks { max-width: 46rem; white-space: pre-line; overflow-wrap: anywhere }
.logbook > li { align-items: start }
.logbook blockquote { margin: 0.4rem 0 0; padding: 0; color: var(--foreground); font-style: italic }

.version-bar > [role=tablist] { flex: auto; flex-wrap: wrap; row-gap: 0; min-width: 0 }

/* Many tabs would fill a phone's screen, so all but the marked one show just their numbers. A screen reader still has the word. */
@media (max-width: 40rem) {
  .version-bar > .many[role=tablist] { column-gap: 0 }
  .many > [role=tab] { min-width: var(--control-height); min-height: var(--control-height); padding-inline: 0.4rem }
  .many > [aria-selected=false] .word { font-size: 0 }
}

/* A plot stays in view beside its figures, however many legs there are. */
.workbench { display: grid; grid-template-columns: minmax(0, 1fr); gap: 1.5rem 2rem; align-items: start }
.workbench figure { margin: 0 }
.workbench .stats { grid-template-columns: repeat(3, auto) }
.workbench .stats dd { font-size: clamp(1.2rem, 2.2vw, 1.75rem) }
.toward { font: 0.875rem var(--font-sans); letter-spacing: normal; white-space: nowrap }

@media (min-width: 60rem) {
  .workbench { grid-template-columns: repeat(2, minmax(0, 1fr)) }
  .workbench > figure { position: sticky; top: 4.5rem }
}

.finding p, .course-notice p { margin: 0.15rem 0 }
.course-heading { justify-content: space-between }
.badge.off { background: color-mix(in srgb, var(--off-course) 14%, transparent); color: var(--off-course) }
.over { color: var(--off-course); font-weight: 700 }
.tally { margin-block: 0.75rem }
.legs :is(th, td) { white-space: normal }
.legs :is(strong, button, .badge, .distance) { white-space: nowrap }
.legs button[aria-pressed=true] { outline: 2px dashed var(--alternative); outline-offset: -1px }

/* A phone has no room for both of the last two columns, so the distance goes. */
@media (max-width: 40rem) {
  .legs tr > * { padding-inline: 0.4rem }
  .legs.compared tr > * { padding-inline: 0.25rem }
  .legs.reviewed tr > :nth-last-child(2) { display: none }
}

form > footer { align-items: center }
.stride { max-width: 8rem }
.leg-list { display: grid; gap: 0.25rem; margin: 0; padding: 0; list-style: none }
.leg-list > .returned strong { color: var(--marked) }
.leg-fields, .leg-headings { display: grid; flex: 1; grid-template-columns: 3.25rem 1fr 1fr; gap: 0.5rem; align-items: baseline }
.leg-fields input { width: 100% }
.leg-headings { font-size: 0.875rem; font-weight: 500 }
.leg-headings + .leg-list { margin-top: -0.75rem }
.leg-headings.movable { padding-inline: 41px 49px } /* for a row's handle and its button */
.leg-headings > :first-child { grid-column: 2 }

/* Between its handle and its button, a phone's row only has room for the figures, so the leg's name goes above them. */
@media (max-width: 28rem) {
  .leg-fields input { padding-inline: 0.4em }
  .leg-list > .sortable-row { gap: 0; padding-inline: 0 }
  .sortable-row > .leg-fields, .leg-headings.movable { grid-template-columns: 1fr 1fr; gap: 0 0.375rem }
  .sortable-row > .leg-fields > strong { grid-column: 1 / -1; font-size: 0.875rem }
  .leg-headings.movable { padding-inline: 33px calc(var(--control-height) + 1px) }
  .leg-headings.movable > :first-child { grid-column: 1 }
}

.blank-paper {
  display: grid;
  place-items: center;
  aspect-ratio: 13 / 11;
  padding: 2rem;
  border: 1px solid var(--border);
  border-radius: var(--radius);
  background: var(--paper);
  color: var(--muted-foreground);
  text-align: center;
}
