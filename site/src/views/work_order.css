.work-order { display: grid; gap: .5rem; margin: .6rem 0 0; padding: .6rem .8rem .7rem; border: 2px solid }
.work-order p { margin: 0 }
header { display: block }
h3 { margin: 0; font: 700 1.6rem/1.2 var(--font-heading) }
.overrules { color: var(--muted-foreground); font-size: .84rem }
