.keying { display: flex; flex-direction: column; gap: .7rem; min-height: 29rem; outline: none }
footer { display: flex; flex-wrap: wrap; align-items: center; gap: .3rem .5rem; margin-top: auto }
.end { margin-inline-start: auto }
.receipt { color: var(--muted-foreground) }
.keep-out { margin: 0; font-size: .88rem; font-weight: 600 }

/* It stays in sight while any of the key does, so that no answer is given without it. */
.whereabouts {
  position: sticky; top: 0; z-index: 1; display: flex; align-items: baseline; justify-content: space-between; gap: .8rem;
  margin: -.4rem 0 0; padding-block: .4rem; border-bottom: 1px solid var(--line); background: var(--plate);
}
.whereabouts strong { min-width: 0; overflow-wrap: anywhere }
.whereabouts span { flex: none }
