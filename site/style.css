@import "stet/look";

/* The build works out the page's colors from this one. `stet doc PAGE-PARTS.look` has the other settings, and the classes. */
@palette { color: #1f5f74; gray: warm }

:root { --font-heading: "Iowan Old Style", Charter, "Palatino Linotype", Georgia, serif }

.back { display: inline-flex; align-items: center; gap: 0.35rem; text-decoration: none }
.short-form { max-width: 34rem }
.sign-in { width: 100%; max-width: 24rem; margin-inline: auto }
.signed-out { visibility: hidden }
.sign-in-again { width: 26rem; border: 0; background: none; box-shadow: none }
.sign-in-again[open] { display: grid; gap: 1rem }
.sign-in-again > .row { order: -1 }
.sign-in-again::backdrop { background: var(--background) }
fieldset[name=code] { display: contents }
.field-pair { display: grid; grid-template-columns: 8rem 1fr; gap: 1rem; align-items: start }
