header { display: flex; flex-wrap: wrap; align-items: baseline; gap: 0 1rem; margin-bottom: .7rem }
header > * { margin: 0 }

.pages { columns: 16rem; column-gap: 1.6rem }
.group { padding-bottom: .7rem; break-inside: avoid }
.lines > li { gap: 0; padding: 0; outline: none }

.entry { --lamp-size: .5rem; display: flex; flex: 1; align-items: center; gap: .6rem; min-height: 2.3rem; padding-inline: .3rem; border-radius: 4px }
.entry:hover { background: var(--raised) }
.entry .lamp:not(.lit) { visibility: hidden }
.entry strong { white-space: nowrap }
.status-text { flex: 1; text-align: end }
.status-text:not(.muted) { color: var(--glow) }
