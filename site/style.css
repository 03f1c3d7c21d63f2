@import "stet/look";

@palette { color: #b7d77a; gray: warm }

/* Amber belongs to the lamp and to the clues that light it. Green is for suspects. */
:root {
  --radius: 10px;
  --font-heading: "Iowan Old Style", "Palatino Linotype", Palatino, Georgia, serif;
  --ground: #0e100d;
  --plate: #171a15;
  --raised: #20251d;
  --line: #30362b;
  --glow: #c4e58a;
  --amber: #ffb637;
}

@media screen {
  html, body { background: var(--ground) }
  dialog { border: 1px solid var(--line) }
  dialog.paper { background: #f8f5ec }
}

.desk { max-width: 86rem; margin-inline: auto; padding: .9rem 1.25rem 3rem; background: none }
.desk > main { display: grid; grid-template-columns: minmax(0, 1fr); gap: .75rem }

.masthead { display: flex; flex-wrap: wrap; align-items: center; gap: .4rem; margin-bottom: .6rem }
.masthead hgroup { display: flex; flex: 1 1 20rem; flex-wrap: wrap; align-items: baseline; gap: 0 1rem }
.masthead h1 { margin: 0; font-size: 1.6rem }
.masthead p { margin: 0; color: var(--muted-foreground) }

.plate { min-width: 0; padding: .9rem 1.1rem; border: 1px solid var(--line); border-radius: var(--radius); background: var(--plate) }
.caption { margin: 0; font: 600 .72rem/1.5 var(--font-sans); letter-spacing: .09em; text-transform: uppercase; color: var(--muted-foreground) }

.lines { margin-block: .2rem 0; padding: 0; list-style: none }
.lines > li { display: flex; align-items: center; justify-content: space-between; gap: .6rem; margin: 0; padding-block: .3rem; border-top: 1px solid var(--line) }

dialog :is(h2, p) { overflow-wrap: anywhere }
dialog.roomy { width: min(48rem, 100vw - 1.5rem); max-width: none }
h1, h2 { font-family: var(--font-heading) }
dialog.roomy > :is(h3, .remedy) { margin-top: 1.1rem }
.dialog-head { display: flex; flex-wrap: wrap; align-items: center; gap: .6rem }
.dialog-head h2 { flex: none; max-width: 100%; margin: 0; font-size: 1.45rem }
.dialog-head button:first-of-type { margin-inline-start: auto }

.lamp {
  flex: none; width: var(--lamp-size, .75rem); aspect-ratio: 1; border-radius: 50%;
  background: #2c2a22; box-shadow: 0 0 0 2px #45463c; transition: box-shadow .4s;
}
.lamp.lit {
  background: radial-gradient(circle at 38% 32%, #fff3cf, var(--amber) 50%, #d47a00);
  box-shadow: 0 0 0 2px #5d4718, 0 0 calc(var(--lamp-size, .75rem) * .8) 2px #ffb63799;
}

.lamp.carried, .lamp.smoldering, .lamp.fire { background: radial-gradient(circle at 38% 32%, #ffd9d2, #ff3b24 50%, #b01000); box-shadow: 0 0 0 2px #66190f, 0 0 1rem 2px #ff3b24aa }
.amber { color: var(--amber) }

@media (width < 40rem) {
  .desk { padding-inline: .6rem }
}

@media print {
  :root { --plate: white; --raised: white; --line: #999; --glow: #4d7a12 }

  /* The look prints a dialog alone, but any rule of ours that sets a display would undo that. */
  body:has(dialog[open]) :not(dialog, dialog *, :has(dialog[open])) { display: none !important }
  body :has(dialog[open]) { display: contents !important }
  dialog.roomy { width: 100% }
}
