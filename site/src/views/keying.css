.keying { display: flex; flex-direction: column; gap: .7rem; min-height: 29rem; outline: none }
footer { display: flex; flex-wrap: wrap; align-items: center; gap: .3rem .5rem; margin-top: auto }
.end { margin-inline-start: auto }
.receipt { color: var(--muted-foreground) }
.keep-out { margin: 0; font-size: .88rem; font-weight: 600 }
