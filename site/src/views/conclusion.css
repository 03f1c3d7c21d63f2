.loose-ends { display: flex; flex-wrap: wrap; gap: .3rem }
.loose-ends h3 { width: 100% }
.unconfirmed { margin: 0; font-weight: 600 }
