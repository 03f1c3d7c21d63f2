.stretches { display: flex; align-items: center; padding-top: 2px; border-bottom: 2px solid #4a4a42; overflow-x: auto; outline: none }
.stretches > .icon { flex: none }

.stretch {
  --lamp-size: .55rem;
  display: flex; flex-basis: 0; align-items: center; justify-content: center; gap: .55rem; min-width: fit-content; min-height: 2rem; padding-inline: 1rem;
  border: 1px solid #5b4d3c; border-bottom: 0; border-radius: 1.6rem 1.6rem 0 0; background: #241e17;
  color: var(--muted-foreground); white-space: nowrap; outline-offset: -3px;
}
.stretch[aria-pressed=true] { border-color: var(--glow); background: #4a3a27; color: #fff; font-weight: 600 }
