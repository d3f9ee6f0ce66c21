@import "stet/look";
@import "./windows.css";

@palette { color: #23704a; gray: warm }

:root {
  --font-size: 15px;
  --font-heading: "Iowan Old Style", Charter, Georgia, serif;
  --code-font: ui-monospace, Menlo, Consolas, "DejaVu Sans Mono", monospace;
  --paper: light-dark(#f6f2e9, #151412);
  --track: light-dark(#b3aa99, #655f55);
  --bark: light-dark(#7d5f43, #b89773);
  --value-tint: light-dark(#d9f0dc, #1b3a28);
  --value-ink: light-dark(#1b603c, #98e0b1);
  --operator-tint: light-dark(#ffe3ad, #4a3210);
  --operator-ink: light-dark(#7d4300, #ffd084);
  --function-tint: light-dark(#e5defc, #322a58);
  --function-ink: light-dark(#4d37a3, #cbbfff);
}

html, body { background: var(--paper); }

main {
  display: grid;
  grid-template-columns: minmax(0, 1fr) 22.5rem;
  align-items: start;
  gap: 1rem 1.25rem;
  max-width: 88rem;
  margin-inline: auto;
  padding: 1rem 1.5rem 3rem;
}
main > header { grid-column: 1 / -1; display: flex; flex-wrap: wrap; align-items: center; gap: 0.5rem; }
hgroup { display: flex; flex: 1 1 20rem; flex-flow: row wrap; align-items: baseline; gap: 0 1rem; }

h1 { font-size: 1.9rem; }
h1 em { color: var(--primary-text); }
h2 { margin: 0; font-size: 1.25rem; }
code { font-family: var(--code-font); font-variant-ligatures: none; }

.lane { display: grid; grid-template-columns: minmax(0, 1fr); gap: 0.75rem; }
.panel { border: 1px solid var(--border); border-radius: 12px; background: var(--card); overflow: clip; }
details.panel { padding: 0.5rem 1rem; }
.padded { display: grid; grid-template-columns: minmax(0, 1fr); gap: 0.6rem; padding: 1rem; }
.padded p { margin: 0; }

/* The button is on the summary's line, but outside the details, which would hide it when closed. */
.all-steps { position: relative; }
.all-steps summary { width: fit-content; }
.all-steps > button { position: absolute; top: 1.9rem; right: 0.5rem; translate: 0 -50%; }

/* A button that gets the focus is scrolled clear of the comparison's heading. */
aside button { scroll-margin-block: 4rem; }
