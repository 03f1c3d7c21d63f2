.panel { display: flex; gap: .6rem; margin: 0; padding: 3px; list-style: none; overflow-x: auto }
.panel > li { display: flex; flex: 1 0 auto; margin: 0 }

.bay {
  display: flex; flex-direction: column; align-items: stretch; justify-content: start; gap: 0;
  width: 100%; padding: .55rem .75rem;
  border: 1px solid var(--line); border-radius: var(--radius); background: var(--plate);
}
.bay:hover { border-color: var(--muted-foreground) }
.bay[aria-pressed=true] { border-color: var(--glow); box-shadow: 0 0 0 1px var(--glow); background: var(--raised) }

.bay-title { display: flex; align-items: center; gap: .5rem; white-space: nowrap }
.bay-title strong, .bay-title small { overflow: hidden; text-overflow: ellipsis }
.bay-title small { flex: 1; color: var(--muted-foreground); text-align: start }
.sections { display: grid; grid: 5.2rem auto / auto-flow minmax(0, 1fr); gap: .2rem 0; margin-bottom: .3rem }
.sections :global(.section) { height: 100% }
.sections :global(.edge-figure) { display: none }
.sections :global(.section .core-figure) { font-size: 18px }
.bay-verdict, .bay-order, .bay-warning { font-size: .8rem; line-height: 1.3; text-align: center }
.bay-order { padding-top: .3rem; border-top: 1px solid var(--line); margin-top: auto; font-weight: 600; white-space: normal }
.bay-warning { margin-top: .2rem; font-weight: 600; white-space: normal }

@media (width >= 60rem) {
  .panel { flex-wrap: wrap }
}
