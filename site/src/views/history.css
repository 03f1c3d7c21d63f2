.old-jar { display: flex; align-items: center; justify-content: space-between; gap: 1rem; padding-block: .45rem; border-color: #3d6580; background: #14212a }
.old-jar p { margin: 0 }

.history > header { display: flex; align-items: center; justify-content: space-between; gap: 1rem }
.history h2 { margin: 0 }
.history > :is(h3, p) { margin: .6rem 0 0 }
.lines > li { flex-wrap: wrap }
.thumbnail { width: 7.5rem }
.thumbnail :global(text) { display: none }
.filed { display: grid; flex: 1 1 12rem }
