@import "stet/look";

@palette { color: #b7d77a; gray: warm }

/* Amber belongs to the lamp and to the clues that light it. Green is for suspects. */
:root {
  --radius: 10px;
  --font-heading: "Iowan Old Style", "Palatino Linotype", Palatino, Georgia, serif;
  --ground: #0e100d;
  --plate: #171a15;
  --raised: #20251d;
  --line: #30362b;
  --glow: #c4e58a;
  --amber: #ffb637;
}

@media screen {
  body { background: var(--ground) }
}

.desk { max-width: 86rem; margin-inline: auto; padding: .9rem 1.25rem 3rem; background: none }
.desk > main { display: grid; grid-template-columns: minmax(0, 1fr); gap: .75rem }

.masthead { display: flex; flex-wrap: wrap; align-items: center; gap: .4rem; margin-bottom: .6rem }
.masthead hgroup { display: flex; flex: 1 1 20rem; flex-wrap: wrap; align-items: baseline; gap: 0 1rem }
.masthead h1 { margin: 0; font-size: 1.6rem }
.masthead p { margin: 0; color: var(--muted-foreground) }

.plate { min-width: 0; padding: .9rem 1.1rem; border: 1px solid var(--line); border-radius: var(--radius); background: var(--plate) }
.caption { margin: 0; font: 600 .72rem/1.5 var(--font-sans); letter-spacing: .09em; text-transform: uppercase; color: var(--muted-foreground) }

.lamp {
  flex: none; width: var(--lamp-size, .75rem); aspect-ratio: 1; border-radius: 50%;
  background: #2c2a22; box-shadow: 0 0 0 2px #45463c; transition: box-shadow .4s;
}
.lamp.lit {
  background: radial-gradient(circle at 38% 32%, #fff3cf, var(--amber) 50%, #d47a00);
  box-shadow: 0 0 0 2px #5d4718, 0 0 calc(var(--lamp-size, .75rem) * .8) 2px #ffb63799;
}

@media (width < 40rem) {
  .desk { padding-inline: .6rem }
}
