.readout { --lamp-size: 2.4rem; display: flex; flex: 1 1 17rem; align-items: center; gap: 1rem }
.readout div { display: grid; line-height: 1.3 }
strong { font-size: 1rem }
small { color: var(--muted-foreground); font-size: .76rem }
.caution { font-size: .88rem; font-weight: 600 }
