/* Each part of the page has a section here: the window, the grid, the title and the hint, the
   instruments, the controls, the announcements and the notes. A section gives its part's look in a
   large window first, and then all that changes in a smaller one, where a later block wins.

   Several sections ask about these windows:
   - narrow: under 80rem wide
   - short: up to 36rem high
   - small: short, or up to 46rem wide
   - squarish: at most half as wide again as it's high, which includes every tall window
   - tall: at least as high as it's wide

   The limits were found by trying windows. If you move one, move the sizes on each side of it in
   src/layout.tests too. */

@import "stet/look";

@palette { color: #1f9bb0 }

/* ===== The window ===== */

:root {
  --font-heading: "Iowan Old Style", "Palatino Linotype", Palatino, Georgia, serif;
  --pulse: #6feeff;
  --trust: #ffc94d;
  --flinch: #ff6a55;
  --food: #b6ff4d;
  --quiet: #a5c8cf;

  /* The layout is in rems, and needs a window of 35.5 by 18.75 of them, or 20 by 34.375. So above
     16 pixels, a rem follows the browser's font size only while the window holds that many. */
  font-size: min(100%, max(16px, min(100vw / 35.5, 100dvh / 18.75)));

  /* This does follow it in full. Unless something here does, Chromium misses a change of size. */
  line-height: 1rlh;
}

@media (orientation: portrait) {
  :root { font-size: min(100%, max(16px, min(100vw / 20, 100dvh / 34.375))) }
}

/* What a rem would be without that limit. */
@property --full-rem {
  syntax: "<length>";
  inherits: true;
  initial-value: 16px;
}

/* It stands for the window in the queries below, since a media query's rem ignores the limit. */
body {
  --full-rem: 1em;
  position: fixed;
  inset: 0;
  container-type: size;
  background: #04161f;
  font-size: medium;
}

/* ===== The grid ===== */

/* Each part has its own cell of this grid, and the animal is drawn to fit the clearing. */
main {
  --title-width: 13.75rem;
  position: fixed;
  inset: 0;
  display: grid;
  grid-template:
    "title clearing panel" minmax(0, 1fr)
    "dock dock dock" auto
    / var(--title-width) minmax(0, 1fr) auto;
  color: #e8f6f5;
  font-size: var(--look-text);
  -webkit-user-select: none;
  user-select: none;
}

#sea {
  position: absolute;
  inset: 0;
  z-index: -1;
  width: 100%;
  height: 100%;
  cursor: pointer;
  -webkit-tap-highlight-color: transparent;
}

#clearing {
  grid-area: clearing;
  min-width: 6rem;
  min-height: 6rem;
  pointer-events: none;
}

.glass {
  border: 1px solid #9be3ee24;
  border-radius: 1.25rem;
  background: #041827c4;
}

/* Narrow */
@container (width < 80rem) {
  main { --title-width: min(23vw, 19rem) }
}

/* Squarish. With no room beside the animal, the title and the hint lie in a strip above it. */
@container (max-aspect-ratio: 3/2) {
  main {
    --title-width: 0px;
    grid-template:
      "title panel" minmax(3.1rem, auto)
      "clearing panel" minmax(0, 1fr)
      "dock dock" auto
      / minmax(0, 1fr) auto;
  }
}

/* Tall. The instruments lie in a strip above the controls. */
@container (orientation: portrait) {
  main {
    grid-template:
      "title" minmax(3.1rem, auto)
      "clearing" minmax(0, 1fr)
      "panel" auto
      "dock" auto
      / minmax(0, 1fr);
  }
}

/* ===== The title and the hint ===== */

/* It juts into a corner of the clearing, which the animal can't reach. */
main > header {
  grid-area: title;
  align-self: start;
  width: max-content;
  margin: 1.5rem 0 0 1.75rem;
  pointer-events: none;
}

h1 {
  font-size: 2rem;
  font-style: italic;
  font-weight: 400;
}

#hint {
  max-width: 17.5rem;
  margin-top: 0.5rem;
  color: #c4e4e6;
  font-size: 1rem;
  line-height: 1.45;
}

/* Narrow */
@container (width < 80rem) {
  main > header { width: auto }
}

/* Small */
@container (max-width: 46rem) or (max-height: 36rem) {
  main > header { margin: 0.6rem 0 0 0.75rem }

  h1 { font-size: 1.25rem }

  #hint {
    font-size: 0.85rem;
    line-height: 1.3;
  }
}

/* Squarish */
@container (max-aspect-ratio: 3/2) {
  main > header {
    display: flex;
    flex-wrap: wrap;
    gap: 0 1rem;
    width: auto;
    margin-right: 0.75rem;
  }

  h1 { margin: 0 }

  /* It keeps its height from one hint to the next, so that the animal holds still. */
  #hint {
    flex: 15rem;
    align-content: center;
    max-width: none;
    min-height: 2lh;
    margin: 0;
  }
}

/* ===== The instruments ===== */

aside {
  grid-area: panel;
  align-self: start;
  display: grid;
  gap: 1rem;
  width: 15.5rem;
  margin: 1.5rem 1.5rem 0 0;
  padding: 1rem 1.1rem;
  pointer-events: none;
}

aside h2 {
  color: var(--quiet);
  font: 600 0.68rem/1.6 var(--font-sans);
  letter-spacing: 0.07em;
  text-transform: uppercase;
}

#dial {
  display: block;
  width: 100%;
  height: auto;
  margin-bottom: 0.4rem;
  cursor: pointer;
  pointer-events: auto;
}

#reaction {
  padding-top: 0.9rem;
  border-top: 1px solid #9be3ee24;
}

aside p { margin: 0.2rem 0 0 }

.verdict { font: italic 1.1rem/1.35 var(--font-heading) }

.detail {
  color: var(--quiet);
  font-size: 0.78rem;
  font-variant-numeric: tabular-nums;
}

#appetite {
  color: var(--food);
  font: italic 0.95rem/1.25 var(--font-heading);
}

.gauge {
  position: relative;
  height: 6px;
  margin: 0.55rem 0;
  border-radius: 3px;
  background: #ffffff1f;
}

.gauge .tolerance {
  height: 100%;
  border-radius: inherit;
  background: var(--trust);
  transition: width 0.2s;
}

.gauge .strength {
  position: absolute;
  top: -4px;
  width: 4px;
  height: 14px;
  margin-left: -2px;
  border-radius: 2px;
  background: white;
  transition: left 0.2s;
}

.gauge .flinched { background: var(--flinch) }

/* Narrow */
@container (width < 80rem) {
  aside {
    /* The animal needs a clearing this wide to measure half of the window's height. */
    width: min(12.5rem, 100vw - var(--title-width) - 74vh - 0.75rem);
    margin-right: 0.75rem;
    padding: 0.75rem;
  }

  .verdict { font-size: 0.95rem }
}

/* Small */
@container (max-width: 46rem) or (max-height: 36rem) {
  aside { margin: 0.4rem 0.4rem 0 0 }
}

/* Tall or short. There's no room for the headings. */
@container (orientation: portrait) or (max-height: 36rem) {
  aside h2, #nerves .detail { display: none }

  #reaction {
    min-height: 4.4rem;
    padding-top: 0.2rem;
  }

  .verdict { font-size: 0.95rem }
}

/* Short and not tall */
@container (max-height: 36rem) and (orientation: landscape) {
  aside {
    gap: 0.3rem;
    padding: 0.4rem 0.6rem;
  }

  #dial {
    width: min(7.5rem, 28vh);
    margin: auto;
  }
}

/* Tall. The diagram stands beside the words. */
@container (orientation: portrait) {
  aside {
    grid-template-columns: min(5.75rem, 13vh, 100vw - 15.5rem) 1fr;
    gap: 0.15rem 0.5rem;
    align-items: center;
    width: min(26rem, 100vw - 0.75rem);
    margin: 0 auto 0.25rem;
    padding: 0.25rem 0.6rem 0.25rem 0.25rem;
  }

  aside p {
    margin: 0;
    line-height: 1.25;
  }

  #nerves { display: contents }

  #dial {
    grid-row: span 2;
    margin: 0;
  }

  /* It keeps its line when there's no food, so that dropping some doesn't shift the sea. */
  #appetite { min-height: 1.2rem }

  #reaction { min-height: 3.625rem }

  .gauge { margin: 0.35rem 0 }
}

/* Tall, with no height to spare. The word on food goes beside the ring's verdict. */
@container (orientation: portrait) and (24.5rem <= width < 31rem) and (max-height: 40rem) {
  aside { grid-template-columns: clamp(4rem, 100vw - 20.75rem, 13vh) 1fr }

  #nerves > div {
    display: flex;
    flex-wrap: wrap;
    justify-content: space-between;
    align-items: center;
  }

  #appetite {
    align-content: center;
    font-size: 0.8rem;
  }
}

/* Tall and nearly square. The instruments stand three abreast. */
@container (orientation: portrait) and (min-width: 31rem) and (min-aspect-ratio: 4/5) {
  aside {
    grid-template-columns: clamp(4rem, 11vh, 5.75rem) auto 1fr;
    width: min(36rem, 100vw - 0.75rem);
  }

  /* At its smallest it juts into the padding, since the animal has no height to spare. */
  #dial {
    grid-row: auto;
    margin-block: min(0px, (11vh - 4rem) / 2);
  }

  #nerves > div { min-width: 10.5rem }

  #reaction {
    align-content: center;
    padding: 0 0 0 0.5rem;
    border-top: none;
    border-left: 1px solid #9be3ee24;
  }
}

/* ===== The controls ===== */

main > footer {
  grid-area: dock;
  display: flex;
  flex-wrap: wrap;
  justify-content: center;
  gap: 0.5rem 0.75rem;
  margin: 0 0.5rem 1rem;
  pointer-events: none;
}

footer .glass {
  display: flex;
  gap: 2px;
  padding: 4px;
  border-radius: 2rem;
  pointer-events: auto;
}

.glass > button {
  height: 2.5rem;
  padding: 0 0.9rem;
  border: none;
  border-radius: 2rem;
  background: none;
  box-shadow: none;
  color: inherit;

  /* If the browser took a finger that slid off, the page would hear no others until it lifted. */
  touch-action: pinch-zoom;
}

.glass > button:hover:enabled { background: #ffffff1a }

.glass > button[aria-pressed="true"]:enabled {
  background: #d9f5f4;
  color: #06283a;
}

.glass > .toggle {
  width: 2.5rem;
  padding: 0;
}

.twirl { min-width: 7.25rem }

/* With less room, they close up. */
@container (max-width: 49rem) or (max-height: 36rem) {
  main > footer {
    gap: 0.25rem 0.5rem;
    margin: 0 0.25rem 0.3rem;
  }

  footer .glass { padding: 2px }

  .glass > button { padding: 0 0.6rem }

  .twirl { min-width: 6.5rem }
}

/* Short. The buttons are lower. */
@container (max-height: 36rem) {
  .glass > button { height: 2.25rem }

  .glass > .toggle { width: 2.25rem }
}

/* A control that has a word can do without its icon. */
@container (max-width: 22.4rem)
  or ((max-width: 44rem) and (max-height: 44rem))
  or ((35rem < width <= 44rem) and (max-height: 52rem)) {
  footer .glass { gap: 0 }

  .glass > button:not(.toggle) svg { display: none }

  .twirl { min-width: 5.25rem }
}

/* Here the controls have to keep to one row, so only a screen reader gets the tools' words. */
@container (26rem <= width <= 35rem) and (max-height: 44rem) {
  .glass.tools > button, .glass > .toggle {
    width: min(2.5rem, (100vw - 12.25rem) / 7);
    padding: 0;
  }

  .glass.tools > button svg { display: block }

  .tools span {
    position: absolute;
    width: 1px;
    overflow: hidden;
    clip-path: inset(50%);
  }
}

/* On a touch screen, Stet's look makes a button at least 2.75rem high, with 1rem words. In six
   bands of windows those would stick out, wrap or crowd the animal, so they get a mouse's sizes.

   The limits are measured, and depend on the fonts. Each band is a box with some margin round
   windows that failed, and most begin where a block above stops making the buttons smaller.
   slow/tight_touch_windows.mjs lists those windows again, and test/large_text.mjs tries each side
   of these limits. */
@container ((22.4rem < width <= 23.25rem) and (height > 44rem))
  or ((23.5rem < width <= 35rem) and (max-height: 37rem))
  or ((35rem < width <= 37rem) and (max-height: 42rem))
  or ((44rem < width <= 45.5rem) and (max-height: 36rem))
  or ((44rem < width <= 46.5rem) and (44rem < height <= 50rem))
  or ((49rem < width <= 51.25rem) and (36rem < height <= 56rem)) {
  .glass > button {
    min-height: 0;
    font-size: var(--font-size);
  }
}

/* ===== The announcements ===== */

/* Beside the animal there's room for the two newest announcements. The rest are in the notes. */
.toasts {
  --toasts-inset: auto 1.5rem 5.5rem auto;
  width: min(21rem, 22vw);
}

.toast ~ .toast ~ .toast { display: none }

/* A tap goes through an announcement, unless it's on the button. */
.toasts, .toast { pointer-events: none }

.toast button { pointer-events: auto }

/* The notes have these colors too. */
dialog, .toast {
  border-color: #9be3ee33;
  background: #06212f;
}

/* Narrow, squarish or not very high. There's room for just the newest. */
@container (width < 80rem) or (max-height: 48rem) or (max-aspect-ratio: 3/2) {
  .toast {
    gap: 0.25rem;
    margin: 0;
    padding: 0.35rem 0.25rem 0.35rem 0.6rem;
    font-size: 0.78rem;
    line-height: 1.3;
  }

  .toast ~ .toast { display: none }
}

/* With no room under the instruments, it takes the place of the title and the hint. */
@container (width < 80rem) or (max-height: 40rem) or (max-aspect-ratio: 3/2) {
  .toasts {
    --toasts-inset: 0.3rem auto auto 0.3rem;
    width: calc(var(--title-width) - 0.3rem);
  }

  main:has(.toast) > header { visibility: hidden }

  /* It would cover the open notes, which have the same words. */
  main:has(dialog) .toast { visibility: hidden }
}

/* Squarish */
@container (max-aspect-ratio: 3/2) {
  .toasts { width: min(30rem, 100vw - 14rem) }
}

/* Tall */
@container (orientation: portrait) {
  .toasts { width: calc(100vw - 0.6rem) }
}

/* ===== The notes ===== */

/* The notes can scroll, so they follow the browser's font size in full. */
dialog {
  width: min(40 * var(--full-rem), 100vw - 1.5rem);
  max-width: none;
  font-size: calc(0.875 * var(--full-rem));
  -webkit-user-select: text;
  user-select: text;
}

@media (pointer: coarse) {
  dialog { font-size: var(--full-rem) }
}

dialog h2 { font: italic calc(1.6 * var(--full-rem)) var(--font-heading) }

dialog header button { font-size: inherit }

#tally { color: var(--food) }

.notes {
  display: grid;
  gap: 0.7rem;
  padding: 0;
}

.notes li {
  display: grid;
  grid-template-columns: calc(1.75 * var(--full-rem)) 1fr;
  margin: 0;
  color: var(--quiet);
}

.notes h3 {
  margin: 0;
  color: white;
  font: italic calc(1.1 * var(--full-rem))/1.3 var(--font-heading);
}

.notes p {
  grid-column: 2;
  margin: 0;
}

.notes .found :is(span, h3) { color: var(--trust) }
