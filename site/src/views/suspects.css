.suspects { display: flex; flex-direction: column; gap: .5rem }
header { display: flex; flex-wrap: wrap; align-items: center; gap: .3rem }
h2 { flex: 1 0 auto }

.board { display: grid; flex: 1; grid-template-columns: repeat(3, minmax(0, 1fr)); grid-auto-rows: minmax(3.2rem, 1fr); gap: .35rem; margin: 0; padding: 0; list-style: none }
.board li { display: grid; margin: 0 }

.tile {
  --light: var(--glow);
  position: relative; isolation: isolate; display: grid; place-content: center; gap: .1rem; width: 100%; padding: .25rem .35rem;
  border: 1px solid #465139; border-radius: 6px; background: #12150f; color: #fff;
  font-size: .88rem; line-height: 1.15; text-align: center; white-space: normal; transition: color .5s, border-color .5s;
}
.tile:hover { border-color: #fff }
.tile small { color: inherit; font-size: .72rem }
.tile[data-suspect=smoldering] { --light: #ff8a70 }
.light { position: absolute; inset: 0; z-index: -1; border-radius: 5px; background: var(--light); box-shadow: 0 0 16px color-mix(in srgb, var(--light) 55%, transparent), inset 0 0 14px #0005; transition: opacity .5s }
.tile.bright { color: #0b1003 }
.tile.dismissed { border-color: #23271f; background: #0d0f0c; color: #8b9083 }
.dismissed strong { font-weight: 400; text-decoration: line-through #8b908399 }

@media (width < 34rem) {
  h2 { width: 100% }
  .suspects { padding-inline: .6rem }
  .tile { padding-inline: .2rem; font-size: .8rem }
}
