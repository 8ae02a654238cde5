@import "stet/look";

@palette { color: #1f8496; gray: warm }

:root {
  --font-sans: "Iowan Old Style", "Palatino Linotype", Palatino, "Liberation Serif", serif;
  --font-heading: var(--font-sans);
  --font-size: 17px;
  --night: #11211e;
  --cream: #f7eed8;
  --sepia: #6b543a;
  --gilt: #b8954f;
  --red-ink: #a5322a;
}

body { background: var(--night) }
p, dl { margin: 0 }

/* Quick taps on an edge's button mustn't zoom the page. */
button { touch-action: manipulation }

/* The frame: the basin on the left, and the album's open leaf on the right. */

.study {
  display: grid;
  grid-template: "header leaf" auto "main leaf" minmax(0, 1fr) / minmax(0, 1fr) clamp(300px, 29vw, 460px);
  height: 100dvh;
  min-height: 480px;
  background: var(--night);
  color: var(--cream);
}

.study > header {
  grid-area: header;
  display: flex;
  align-items: center;
  gap: 4px;
  padding: 8px 20px;
}

h1 { margin: 0 auto 0 0; font-size: 1.6rem; font-style: italic; font-weight: 400 }

main { grid-area: main; display: grid; grid-template: minmax(0, 1fr) auto / minmax(0, 1fr) }

.stage { position: relative }
.stage canvas { position: absolute; width: 100%; height: 100%; cursor: grab; touch-action: none; user-select: none }
.stage canvas:focus-visible { outline: 2px solid #8fe0f266; outline-offset: -2px }
.stage canvas.pulling { cursor: grabbing }

/* The controls. The status keeps its height, so that the canvas never moves under a drag, and a
   forecast that needs more lines rises over the basin. */

.controls { display: grid; gap: 4px; padding: 6px 16px 14px }
#status { position: relative; height: 2.5em; font-size: 1.05rem; line-height: 1.2; text-align: center }
#status span { position: absolute; inset: auto 0 0; display: grid; place-content: center; min-height: 100%; border-radius: 4px; background: var(--night) }
#status.risky { color: #ffb3a3 }
.buttons { display: flex; flex-wrap: wrap; justify-content: center; gap: 6px 24px }
.group { display: flex; align-items: center; gap: 4px }
.segmented { background: #24403a }
.segmented button { color: var(--cream) }
.segmented button[aria-pressed="true"] { background: #8fe0f2; color: #0b3a50 }
#dip { width: 6.4rem; margin-left: 4px; padding-inline: 0 }

/* It keeps its width as its label changes, so that no other button slides under a double click. */
#hint { width: 4.7em; padding-inline: 0; white-space: nowrap }

/* The open leaf. */

.leaf {
  position: relative;
  grid-area: leaf;
  display: grid;
  align-content: safe center;
  gap: 20px;
  padding: 36px;
  overflow-y: auto;
  background: linear-gradient(to right, #0004, #0000 18px), var(--cream);
  color: #2f251b;
  outline: 4px double var(--gilt);
  outline-offset: -18px;
  text-align: center;
}

.leaf h2 { font-size: 2rem; font-weight: 400; line-height: 1.15 }
.leaf figure { margin: 0 }
.leaf figcaption { margin-top: 4px; color: var(--sepia); font-size: 0.95rem; font-style: italic }
.note { font-size: 1.1rem; line-height: 1.4; text-wrap: pretty }
.leaf hgroup p, .tally dt { color: var(--sepia); font-size: 0.75rem; letter-spacing: 0.12em; text-transform: uppercase }
.best .stars { font-size: 1.4em; line-height: 1 }
.tally { display: flex; justify-content: space-around; gap: 12px; padding: 12px 0; border-block: 1px solid var(--gilt) }
.tally div { display: block }
.tally dd { margin: 0; font-size: 1.7rem; line-height: 1.2 }
.tally .spent dd { color: var(--red-ink) }

/* A tag on the leaf's top edge, or on a small leaf beside the picture. It takes no room, so that
   Show me never moves the basin. */
.helped { position: absolute; top: 0; right: 30px; padding-inline: 0.6em; border-radius: 0 0 3px 3px; background: var(--red-ink); color: var(--cream); font-size: 0.95rem; font-style: italic }

.picture { display: block; width: 100%; height: auto }

/* Dialogs are more leaves of the album. */

dialog { background: var(--cream); color: #2f251b; --border: #b8954f66 }
dialog > * + * { margin-top: 12px }
dialog > header { display: flex; align-items: center; gap: 12px }
dialog h2 { margin: 0 auto 0 0; font-size: 1.6rem; font-weight: 400 }

/* A phone on its side. */
@media (min-width: 560px) and (max-height: 540px) {
  :root { --font-size: 14px }
  .study { grid-template: "main header" auto "main leaf" minmax(0, 1fr) / minmax(0, 1fr) 230px; min-height: 320px }
  .study > header { justify-content: end; padding: 2px 8px }
  h1, .leaf figcaption { display: none }
  .leaf { gap: 6px; padding: 8px 12px; outline: 0 }
  .leaf h2, .tally dd { font-size: 1.15rem }
  .leaf figure { position: relative; width: 70%; margin: auto }
  .helped { right: 100%; border-radius: 0 3px 3px 0; writing-mode: vertical-rl; rotate: 180deg }
  .tally { padding: 2px 0 }
  .note, #status { font-size: 0.85rem; line-height: 1.2 }
  .controls { gap: 0; padding: 0 4px 4px }
  .buttons { gap: 2px 6px }
}

/* A phone or a tablet that's upright, or any window too narrow for the controls beside the leaf. */
@media (max-width: 900px) and (orientation: portrait), (width < 720px) and (height > 540px), (width < 560px) {
  .study { grid-template: "header" auto "leaf" auto "main" 1fr / minmax(0, 1fr); height: auto; min-height: 100dvh }
  .study > header { padding: 2px 4px 2px 12px; gap: 0 }
  h1 { font-size: 1.15rem; line-height: 1 }
  .buttons button { font-size: min(1.05rem, 4.1vw) }
  .buttons .ghost, .segmented button { padding-inline: 2.2vw }
  .stage { min-height: min(92vw, 60dvh) }

  .leaf { grid-template-columns: min(38%, 200px) 1fr; gap: 4px 12px; padding: 8px 12px; background: var(--cream); outline: 0; text-align: start }
  .leaf figure { position: relative; grid-area: 1 / 1 / 3; align-self: center }
  .leaf figure:has(.helped) { translate: 6px }
  .helped { right: 100%; border-radius: 0 3px 3px 0; font-size: 13px; line-height: 16px; writing-mode: vertical-rl; rotate: 180deg }
  .leaf figcaption { display: none }
  .leaf h2 { font-size: 1.25rem }
  .tally { justify-content: space-between; padding: 0; border: 0 }
  .tally dt, .leaf hgroup p { font-size: 0.68rem; letter-spacing: 0.06em }
  .tally dd { font-size: 1.15rem }
  .controls { padding: 4px 6px 6px }
  #status { height: 3.7em; font-size: 0.92rem }
  .note { grid-column: 1 / -1; font-size: 0.92rem; line-height: 1.25 }
}
