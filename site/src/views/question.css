.lead { display: grid; grid-template-columns: 1fr 1fr; align-items: center; gap: .5rem }
.words { display: grid; gap: .35rem }
.words :global(:is(h2, p)) { margin: 0 }
.words :global(h2) { font-size: 1.6rem; line-height: 1.15 }

@media (width < 34rem) {
  .lead { grid-template-columns: 3fr 2fr }
  .words :global(h2) { font-size: 1.3rem }
}
