@import "stet/look";

@palette { color: #b4552d; gray: warm }

:root {
  --font-heading: "Iowan Old Style", "Palatino Linotype", Palatino, Georgia, serif;
  --radius: 10px;
  --paper: light-dark(#fbf7ee, #221d19);
  --inset: light-dark(#f2ebdb, #2f2822);
  --water: light-dark(#2c76a3, #7cc0e8);
}

body { background: var(--paper) }

.app { display: grid; grid-template-columns: minmax(0, 1fr) 25rem; height: 100dvh }

/* The stage */

.stage { position: relative; overflow: hidden; user-select: none }
.stage canvas { position: absolute; inset: 0; width: 100%; height: 100%; touch-action: none; cursor: pointer }
.stage canvas:focus-visible { outline-offset: -3px }
.key-pointer, .key-hint { display: none; position: absolute; pointer-events: none }
.key-pointer { width: 12px; height: 12px; margin: -6px; border: 2px solid #9fe0ff; border-radius: 50%; box-shadow: 0 0 0 1px #0e1512 }
.key-hint { top: 4rem; left: 0.8rem }
canvas:focus-visible ~ :is(.key-pointer, .key-hint) { display: block }
.stage > header {
  position: absolute;
  top: 0.8rem;
  left: 0.8rem;
  display: flex;
  align-items: center;
  padding: 0.2rem 0.3rem 0.2rem 0.9rem;
  border-radius: 14px;
  background: var(--paper);
  box-shadow: 0 2px 14px #3a241033;
}

.stage h1 { margin: 0 0.5rem 0 0; font-size: 1.35rem }

.overlay {
  position: absolute;
  inset: auto 0.5rem 0.7rem;
  display: grid;
  justify-items: center;
  gap: 0.35rem;
  pointer-events: none;
}

.hint { margin: 0; padding: 0.1rem 0.7rem; border-radius: 1rem; background: #2a2019b8; color: #fbf3e3; font-size: 0.82rem; text-align: center }

.bar {
  display: flex;
  flex-wrap: wrap;
  justify-content: center;
  align-items: center;
  gap: 0.4rem;
  padding: 0.4rem;
  border-radius: 14px;
  background: var(--paper);
  box-shadow: 0 2px 14px #3a241033;
  white-space: nowrap;
  pointer-events: auto;
}

.date { min-width: 8.2rem; margin: 0 0 0 0.6rem; color: var(--muted-foreground); font-variant-numeric: tabular-nums }
.date strong { color: var(--foreground) }

/* The panel */

.panel { display: flex; flex-direction: column; min-height: 0; border-left: 1px solid var(--border) }
.panel [role="tablist"] { flex: none; flex-wrap: wrap; row-gap: 0; margin: 0.7rem 1.4rem 0 }
.sheet { flex: 1; display: flex; flex-direction: column; gap: 1.25rem; overflow-y: auto; padding: 1.1rem 1.4rem }
.sheet:focus-visible { outline-offset: -3px }
.sheet section { display: grid; gap: 0.6rem }
.sheet p, .sheet ul, .sheet ol, .sheet dl, .sheet h2, .sheet h3 { margin: 0 }
.sheet h2, .sheet h3 { font-family: var(--font-heading) }
.sheet h2 { margin-bottom: 0.2rem; font-size: 1.7rem }
.sheet h3 { display: flex; justify-content: space-between; align-items: baseline; font-size: 1.08rem }
.sheet h3 small { color: var(--muted-foreground); font: 0.82rem var(--font-sans) }
.sheet .segmented { display: flex; width: 100% }
.sheet .segmented button { flex: 1; padding-inline: 0.3rem }
.sheet input[type="range"] { width: 100% }

.pair { display: grid; grid-template-columns: 1fr 1fr; gap: 0.5rem }
.pair button { padding-inline: 0.4rem }
.pour { border-color: var(--water); color: var(--water) }
.repeat select { width: auto }

.clues { display: grid; gap: 0.4rem; padding: 0; list-style: none }
.clues li { padding: 0.55rem 0.8rem; border-left: 4px solid var(--tone); border-radius: 6px; background: var(--inset) }
.clues strong { display: block }
.clue-content { --tone: #4f9a45 }
.clue-drooping { --tone: #4b9ccc }
.clue-yellowing { --tone: #dcb62e }
.clue-stunted { --tone: #d2632f }
.clue-scorched { --tone: #8a5a30 }

.old-save { display: flex; align-items: center; gap: 0.6rem; padding: 0.5rem 1.4rem; border-bottom: 2px solid var(--primary); background: var(--inset); font-size: 0.82rem }
.old-save p { flex: 1; margin: 0 }
.old-save button { width: 7rem; height: auto; padding: 0.3rem; white-space: normal }

/* On a low screen, the offer would squeeze the rest of the panel out of reach. */
.panel:has(.old-save) { overflow-y: auto }
.old-save, .old-save ~ :is(.fit, footer) { flex: none }
.old-save ~ .sheet { min-height: 6rem }

.panel > footer { display: flex; gap: 0.5rem; padding: 0.8rem 1.4rem; border-top: 1px solid var(--border) }
.panel > footer button { flex: 1; min-height: 2.6rem }

/* The bench */

.stage .tool-turn { cursor: ew-resize }
.stage .tool-tease { cursor: grab }
.stage .tool-snip { cursor: crosshair }
.bar input[type="range"] { width: 8rem; min-width: 0; margin-inline: 0.5rem }

.figures { display: grid; grid-template-columns: repeat(4, 1fr); gap: 0.4rem }
.figures div { display: flex; flex-direction: column-reverse; padding: 0.5rem 0.2rem; border-radius: 8px; background: var(--inset); text-align: center }
.figures dt { color: var(--muted-foreground); font-size: 0.78rem }
.figures dd { margin: 0; font: 600 1.25rem var(--font-heading) }
.findings { display: grid; gap: 0.2rem; padding: 0; list-style: none }

.key { display: grid; gap: 0.25rem; padding: 0; list-style: none }
.key li { display: flex; align-items: center; gap: 0.55rem }
.key i { width: 0.85rem; height: 0.85rem; border-radius: 50%; box-shadow: inset 0 0 0 1px #0003 }
.key span { flex: 1 }
.key span::first-letter { text-transform: uppercase }
.key b { font-weight: 500; font-variant-numeric: tabular-nums }
.replay { display: flex; align-items: center; gap: 0.7rem }

.shares { display: flex; height: 0.8rem; overflow: hidden; border-radius: 0.4rem; background: var(--inset) }
.share-held { background: #3b8fcb }
.share-drained { background: #8a7f76 }
.share-drunk { background: #5aa350 }
.share-evaporated { background: #e3bd5a }

/* Choosing a pot */

.shapes { display: grid; grid-template-columns: repeat(5, 1fr); gap: 0.25rem }
.shapes button { display: grid; justify-items: center; gap: 0.2rem; padding: 0.4rem 0; border-radius: 8px; font-size: 0.78rem; white-space: nowrap }
.shapes button[aria-pressed="true"] { background: var(--inset); box-shadow: inset 0 0 0 2px var(--primary) }
.shapes svg { width: 2.9rem; height: 2.6rem }
.pot-choices { display: grid; grid-template-columns: 3fr 2fr; gap: 0.5rem }

.layers { display: grid; grid-template-columns: 3.6rem repeat(3, 1fr); align-items: center; gap: 0.25rem }
.layers button { padding: 0.35rem; border-radius: 6px; background: var(--inset); color: var(--muted-foreground); text-align: center }
.layers button[aria-pressed="true"] { background: var(--medium); color: white; font-weight: 600; box-shadow: inset 0 0 0 1px #fff4 }
.medium-soil { --medium: #4d382a }
.medium-bark { --medium: #96552b }
.medium-grit { --medium: #6f6b65 }

.fit { display: flex; align-items: center; gap: 0.6rem; min-height: 3.4rem; padding: 0.4rem 1.4rem; background: var(--inset) }
.fit p { flex: 1; margin: 0 }
.toasts { --toasts-inset: 1rem 26rem auto auto }

/* Dividing */

.halves { display: grid; grid-template-columns: repeat(2, minmax(0, 1fr)); gap: 0.4rem }
.halves div { padding: 0.5rem 0.4rem; border-radius: 8px; background: var(--inset); text-align: center }
.halves dt { font-weight: 600; overflow-wrap: anywhere }
.halves dd { margin: 0; color: var(--muted-foreground); font-size: 0.78rem }
.halves b { color: var(--foreground); font: 600 1.1rem var(--font-heading) }

/* Plants coming and going */

.panel [role="tab"] { white-space: nowrap }
.dot { display: inline-block; width: 0.5rem; height: 0.5rem; border-radius: 50%; background: var(--tone) }
.comings-and-goings { justify-content: space-between; margin: auto -0.7rem -0.5rem }
.welcome { padding: 0.8rem 1rem; border: 1px dashed var(--primary); border-radius: 10px; font: 1.02rem/1.45 var(--font-heading) }
.help { width: 34rem; background: var(--paper) }
.help dt { margin-top: 0.8rem; font-weight: 600 }
.help dd { margin: 0 }
.help footer { margin-top: 1rem; text-align: end }
.cutting { width: 28rem; background: var(--paper) }
.cutting .sheet { gap: 0.9rem; overflow: visible; padding: 0 }
.cutting footer { display: flex; justify-content: end; gap: 0.5rem; margin-top: 0.9rem }

/* On a tablet, the panel leaves the stage no more room than a phone has. */
@media (max-width: 900px) {
  .hint { font-size: 0.72rem }
  .bar { gap: 0.25rem; padding: 0.25rem }
  .bar button { padding-inline: 0.5rem }
  .date { min-width: 3.2rem; font-size: 0.75rem; line-height: 1.15 }
  .date strong { display: block }
}

/* On a phone the picture stays at the top, and the panel scrolls beneath it. */
@media (max-width: 760px) {
  .app { grid-template-columns: minmax(0, 1fr); grid-template-rows: 52dvh minmax(0, 1fr) }
  .panel { border-left: 0 }
  .panel [role="tablist"] { margin: 0.2rem 1rem 0 }
  .sheet { padding: 0.8rem 1rem }
  .panel > footer, .fit, .old-save { min-height: 0; padding: 0.4rem 1rem }
  .toasts { --toasts-inset: 0.5rem 0.5rem auto auto }
  .stage > header { top: 0.4rem; left: 0.4rem; padding-block: 0 }
  .stage h1 { font-size: 1rem }
}

/* On a small phone, a second row of the bar for waiting would leave little room for the plant. */
@media (max-width: 389px) {
  .app:not(.on-bench) .bar { gap: 0.2rem }
  .app:not(.on-bench) .bar button { padding-inline: 0.3rem; font-size: 0.8rem }
  .date { margin-left: 0.3rem }
}
