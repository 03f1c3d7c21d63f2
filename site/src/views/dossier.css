.remedy h3 { margin: 0 0 .25rem; font: 600 1rem var(--font-sans) }
.remedy .caption { margin-inline-end: .4rem }
.remedy ol { margin: 0; padding-inline-start: 1.3rem }
.remedy li { margin: .15rem 0 }

.profile { display: grid; grid-template-columns: repeat(auto-fit, minmax(11rem, 1fr)); gap: 1rem; font-size: .84rem }
.profile p { margin: .2rem 0 }
