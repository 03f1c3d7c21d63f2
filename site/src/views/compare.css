.rivals { display: grid; grid-template-columns: repeat(2, minmax(0, 1fr)); gap: 1rem; margin-block: .8rem }
.rival { display: grid; align-content: start; gap: .25rem }
.rival select { width: 100%; min-width: 0; font-weight: 600 }

.answers { display: flex; flex-wrap: wrap; gap: .25rem }
.answer { padding: 0 .45rem; border: 1px solid var(--line); border-radius: 1rem; color: var(--muted-foreground); white-space: nowrap }
.answer.decisive { border-color: #5c6650; color: var(--foreground); font-weight: 700 }
.answer.seen { border-color: var(--glow); background: var(--glow); color: #0b1003 }
