.choices { display: grid; grid-template-columns: repeat(2, minmax(0, 1fr)); gap: .45rem }

.choice {
  display: grid; align-content: center; justify-content: stretch; gap: 0; min-height: 3.1rem; padding: .4rem .7rem;
  border: 1px solid #434b3b; border-radius: 8px; background: var(--raised);
  line-height: 1.25; text-align: start; white-space: normal;
}
.choice:hover, .choice[aria-pressed=true] { border-color: var(--glow); background: #2b3424 }
small { color: var(--muted-foreground); font-size: .76rem }

.measurement { display: grid; gap: .8rem }
.input { width: 10rem }
input { font-size: 1.2rem }

.bands { display: flex; flex-wrap: wrap; gap: 3px; margin: 0; padding: 0; list-style: none }
.bands li { display: grid; flex: 1 1 5.6rem; margin: 0; padding: .4rem .5rem; border-top: 3px solid #434b3b; background: var(--raised); font-size: .82rem }
.bands li[aria-current=true] { border-color: var(--glow); background: #2f3b25 }
