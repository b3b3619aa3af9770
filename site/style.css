@import "stet/look";

@palette { color: #1f9bb0 }

:root {
  --font-heading: "Iowan Old Style", "Palatino Linotype", Palatino, Georgia, serif;
  --pulse: #6feeff;
  --trust: #ffc94d;
  --flinch: #ff6a55;
  --quiet: #a5c8cf;
}

body { background: #04161f }

main {
  position: fixed;
  inset: 0;
  color: #e8f6f5;
  -webkit-user-select: none;
  user-select: none;
}

#sea {
  position: absolute;
  inset: 0;
  width: 100%;
  height: 100%;
  cursor: pointer;
  touch-action: none;
  -webkit-tap-highlight-color: transparent;
}

main > header {
  position: absolute;
  top: 1.5rem;
  left: 1.75rem;
  pointer-events: none;
}

h1 {
  font-size: 2rem;
  font-style: italic;
  font-weight: 400;
}

#hint {
  max-width: 17.5rem;
  margin-top: 0.5rem;
  color: #c4e4e6;
  font-size: 1rem;
  line-height: 1.45;
}

.glass {
  border: 1px solid #9be3ee24;
  border-radius: 1.25rem;
  background: #041827c4;
}

/* The instruments */

aside {
  position: absolute;
  top: 1.5rem;
  right: 1.5rem;
  display: grid;
  gap: 1rem;
  width: 15.5rem;
  padding: 1rem 1.1rem;
  pointer-events: none;
}

aside h2 {
  color: var(--quiet);
  font: 600 0.68rem/1.6 var(--font-sans);
  letter-spacing: 0.07em;
  text-transform: uppercase;
}

#dial {
  display: block;
  width: 100%;
  height: auto;
  margin-bottom: 0.4rem;
  cursor: pointer;
  pointer-events: auto;
  touch-action: none;
}

#reaction {
  padding-top: 0.9rem;
  border-top: 1px solid #9be3ee24;
}

aside p { margin: 0.2rem 0 0 }

.verdict { font: italic 1.1rem/1.35 var(--font-heading) }

.detail {
  color: var(--quiet);
  font-size: 0.78rem;
  font-variant-numeric: tabular-nums;
}

.gauge {
  position: relative;
  height: 6px;
  margin: 0.55rem 0;
  border-radius: 3px;
  background: #ffffff1f;
}

.gauge .tolerance {
  height: 100%;
  border-radius: inherit;
  background: var(--trust);
  transition: width 0.2s;
}

.gauge .strength {
  position: absolute;
  top: -4px;
  width: 4px;
  height: 14px;
  margin-left: -2px;
  border-radius: 2px;
  background: white;
  transition: left 0.2s;
}

.gauge .flinched { background: var(--flinch) }

/* The controls */

main > footer {
  position: absolute;
  inset: auto 0.5rem 1.25rem;
  display: flex;
  flex-wrap: wrap;
  justify-content: center;
  gap: 0.5rem 0.75rem;
  pointer-events: none;
}

footer .glass {
  display: flex;
  gap: 2px;
  padding: 4px;
  border-radius: 2rem;
  pointer-events: auto;
}

.glass > button {
  height: 2.5rem;
  padding: 0 0.9rem;
  border: none;
  border-radius: 2rem;
  background: none;
  box-shadow: none;
  color: inherit;
}

.glass > button:hover:enabled { background: #ffffff1a }

.glass > button[aria-pressed="true"]:enabled {
  background: #d9f5f4;
  color: #06283a;
}

.glass > .toggle {
  width: 2.5rem;
  padding: 0;
}

.twirl { min-width: 7.25rem }

/* The field notes */

/* Beside the animal there's room for the two newest announcements. The rest are in the notes. */
.toasts {
  --toasts-inset: auto 1.5rem 5.5rem auto;
  width: min(21rem, 22vw);
}

.toast ~ .toast ~ .toast { display: none }

/* A tap goes through an announcement, unless it's on the button. */
.toasts, .toast { pointer-events: none }

.toast button { pointer-events: auto }

dialog, .toast {
  border-color: #9be3ee33;
  background: #06212f;
}

dialog {
  width: min(40rem, 100vw - 1.5rem);
  max-width: none;
  -webkit-user-select: text;
  user-select: text;
}

dialog h2 { font: italic 1.6rem var(--font-heading) }

.notes {
  display: grid;
  gap: 0.7rem;
  padding: 0;
}

.notes li {
  display: grid;
  grid-template-columns: 1.75rem 1fr;
  margin: 0;
  color: var(--quiet);
}

.notes h3 {
  margin: 0;
  color: white;
  font: italic 1.1rem/1.3 var(--font-heading);
}

.notes p {
  grid-column: 2;
  margin: 0;
}

.notes .found :is(span, h3) { color: var(--trust) }

@media (max-width: 75rem) {
  aside {
    right: 0.75rem;
    width: 12.5rem;
    padding: 0.75rem;
  }

  .verdict { font-size: 0.95rem }
}

/* A smaller window has room for just the newest announcement. */

@media (max-width: 75rem), (max-height: 48rem), (orientation: portrait) {
  .toast {
    gap: 0.25rem;
    margin: 0;
    padding: 0.35rem 0.25rem 0.35rem 0.6rem;
    font-size: 0.78rem;
    line-height: 1.3;
  }

  .toast ~ .toast { display: none }
}

/* In a tall window, the instruments lie in a strip above the controls. */

@media (orientation: portrait) {
  aside {
    inset: auto 0.75rem 5.25rem;
    grid-template-columns: 5.75rem 1fr;
    gap: 0.3rem 0.75rem;
    align-items: center;
    width: auto;
    max-width: 26rem;
    margin: auto;
    padding: 0.5rem 0.9rem 0.5rem 0.5rem;
  }

  #nerves { display: contents }

  #dial {
    grid-row: span 2;
    margin: 0;
  }

  #hint { max-width: none }

  /* An announcement takes the title's place. */
  .toasts {
    --toasts-inset: 0.3rem 0.3rem auto auto;
    width: calc(100vw - 0.6rem);
  }

  main:has(.toast) h1 { opacity: 0 }
}

@media (orientation: portrait), (max-height: 36rem) {
  aside h2, #nerves .detail { display: none }

  #reaction {
    min-height: 4.4rem;
    padding-top: 0.2rem;
  }

  .verdict { font-size: 0.95rem }
}

@media (max-width: 46rem), (max-height: 36rem) {
  main > header { inset: 0.9rem 1rem auto }

  h1 { font-size: 1.5rem }

  #hint { font-size: 0.9rem }

  main > footer { bottom: 0.6rem }

  .glass > button { padding: 0 0.6rem }

  .twirl { min-width: 6rem }
}

@media (max-width: 46rem) and (orientation: portrait) {
  aside { bottom: 7.9rem }
}

@media (max-height: 36rem) and (orientation: landscape) {
  #hint { max-width: 12rem }

  aside {
    inset: 0.6rem 0.6rem auto auto;
    gap: 0.3rem;
    width: 12.5rem;
    padding: 0.4rem 0.7rem 0.6rem;
  }

  #dial {
    width: 7.5rem;
    margin: auto;
  }

  .toasts { --toasts-inset: auto auto 4rem 0.5rem }
}
