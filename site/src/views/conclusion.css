.loose-ends { display: flex; flex-wrap: wrap; gap: .3rem }
.loose-ends h3 { width: 100% }
.unconfirmed { margin: 0; font-weight: 600 }
.treatment { break-inside: avoid }
.treatment > h3 { margin: 0; font: 700 1.1rem var(--font-heading) }
