.rivals { display: grid; grid-template-columns: repeat(2, minmax(0, 1fr)); gap: 1rem; margin-block: .8rem }
.rival { display: grid; align-content: start; gap: .25rem }
.rival select { width: 100%; min-width: 0; font-weight: 600 }

.answers { display: flex; flex-wrap: wrap; gap: .25rem; padding-block: .35rem }
.answer { padding: 0 .45rem; border: 1px solid var(--line); border-radius: 1rem; color: var(--muted-foreground); white-space: nowrap }
.answer:not([data-fit=rules_out]) { border-color: #5c6650; color: var(--glow) }
.answer[data-fit=telltale] { font-weight: 700 }
.answer.seen { background: var(--glow); color: #0b1003 }
.answer.seen[data-fit=rules_out] { background: #f0a898 }
