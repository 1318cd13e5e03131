.paper { border: 1px solid var(--border); border-radius: var(--radius); overflow: hidden }
.plot { display: block; width: 100%; background: var(--paper) }

line { stroke-linecap: round }
text { font: 600 13px var(--font-sans); text-anchor: middle; dominant-baseline: central }
@media (max-width: 40rem) { text { font-size: 18px } }

.grid-lines line { stroke: var(--paper-grid); stroke-width: 0.75 }
.leg { color: var(--ink); fill: currentColor }
.leg line { stroke: currentColor; stroke-width: 2 }
.leg text { paint-order: stroke; stroke: var(--paper); stroke-width: 4 }
.leg.marked { color: var(--marked) }
.leg.marked line { stroke-width: 3.5 }
.gap { stroke: var(--gap-color); stroke-width: 2; stroke-dasharray: 1 4.5 }
.alternative line { stroke: var(--alternative); stroke-width: 1.75; stroke-dasharray: 7 6 }
.course { opacity: 0.25 }
.course line { stroke: var(--off-course); stroke-width: 7 }
.leg rect { fill: var(--off-course) }
.leg text.off { fill: var(--paper); stroke: none }
.start { fill: var(--ink); stroke: var(--paper); stroke-width: 1.5 }
.finish { fill: var(--paper); stroke: var(--gap-color); stroke-width: 2.5 }
.north, .scale text { fill: var(--muted-foreground) }
.scale path { fill: none; stroke: var(--muted-foreground); stroke-width: 1.5 }
.scale text { text-anchor: start; font-weight: 500 }

.thumbnail { display: block; flex: none; width: var(--thumbnail-width, 3.25rem) }
.thumbnail line { vector-effect: non-scaling-stroke; stroke-width: 1.5 }
.thumbnail .gap { stroke-dasharray: 1 3 }

figcaption {
  display: flex;
  flex-wrap: wrap;
  gap: 0.25rem 1.25rem;
  margin-top: 0.5rem;
  font-size: 0.875rem;
  color: var(--muted-foreground);
}

figcaption span { display: inline-flex; align-items: center; gap: 0.4rem }
figcaption span::before { content: ""; width: 1.25rem }
figcaption .key-start::before { content: "▲"; width: auto; color: var(--ink) }
.key-gap::before { border-top: 3px dotted var(--gap-color) }
.key-marked::before { border-top: 4px solid var(--marked) }
.key-alternative::before { border-top: 2px dashed var(--alternative) }
.key-course::before { border-top: 7px solid var(--off-course); opacity: 0.25 }
figcaption .key-off::before { width: 0.875rem; height: 0.875rem; border-radius: 3px; background: var(--off-course) }
