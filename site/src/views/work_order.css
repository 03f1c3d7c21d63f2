.work-order { display: grid; gap: .5rem; margin: .6rem 0 0; padding: .6rem .8rem .7rem; border: 2px solid }
.work-order p { margin: 0 }
header { display: block }
h3 { margin: 0; font: 700 1.6rem/1.2 var(--font-heading) }
.overrules { color: var(--muted-foreground); font-size: .84rem }

.part { display: grid; grid-template-columns: 7rem minmax(0, 1fr); align-items: baseline; gap: 0 .6rem; padding-top: .4rem; border-top: 1px solid #999; break-inside: avoid }
.first { margin: 0; padding-inline-start: 1.2rem }
li, h4 { margin: 0 }
.line h4 { font: 700 1rem var(--font-sans) }
.line small { display: block; font-size: .76rem; font-weight: 400; line-height: 1.25 }
.amount { white-space: nowrap }
.line p + p { margin-top: .2rem }

@media (width < 34rem) {
  .part { grid-template-columns: minmax(0, 1fr) }
}

@media print {
  .crowded { gap: .3rem; font-size: .8rem; line-height: 1.3 }
  .crowded .part { padding-top: .25rem }
  .crowded .line { display: block }
  .crowded .line :is(h4, small, div, p) { display: inline; margin-inline-end: .5em; font-size: 1em }
}
