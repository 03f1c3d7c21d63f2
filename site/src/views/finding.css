.dateline { margin: .2rem 0 .8rem; color: var(--muted-foreground) }
.notice { margin: 0; padding: .5rem .8rem; border: 2px solid; color: var(--foreground); font-weight: 700 }
.notice + .notice { margin-top: .4rem }

.chapter { display: grid; gap: .55rem; margin: 0; padding-block: .8rem 1rem; border-bottom: 1px solid #999; break-inside: avoid }
.summary { display: grid; grid-template-columns: 2fr 1fr; align-items: center; gap: 1rem }
.summary p { margin: 0 }
.verdict { margin: 0; font: 700 1.35rem var(--font-heading) }

.listing { display: grid; grid-template-columns: minmax(5.5rem, 1fr) 4fr; gap: .6rem; margin: 0; font-size: .84rem }
.listing dd { margin: 0 }

.sign-off { display: flex; gap: 1.5rem; margin-top: 2.6rem; font-size: .78rem }
.sign-off span { flex: 1; border-top: 1px solid }

@media print {
  button { display: none }
}
