.section { display: block; width: 100%; min-width: 0; stroke-linecap: round; stroke-linejoin: round }
.pad { stroke: #4a4a42; stroke-width: 3 }
.specks { stroke: #f3e2c0; stroke-opacity: .2; stroke-width: 1.2; fill: none }

.mound { fill: #382e24; stroke: #85715a; stroke-width: 1.2; transition: fill .5s }
.mound[data-band=edge_cool] { fill: #2f3d45 }
.mound[data-band=edge_warm] { fill: #5a4226 }
.mound[data-band=edge_hot] { fill: #8d431d }
.mound[data-band=edge_fire] { fill: #b3261e }

/* A core that hasn't been probed is only an outline. */
.core { fill: transparent; stroke: #85715a; stroke-dasharray: 2 4; transition: fill .5s }
.core[data-band] { stroke: none; filter: blur(5px) }
.core[data-band=core_cold] { fill: #47799c }
.core[data-band=core_warm] { fill: #9c8a3c }
.core[data-band=core_working] { fill: #e08a22 }
.core[data-band=core_too_hot] { fill: #ff5a26 }
.core[data-band=core_fire] { fill: #ff2040 }

text { fill: #fff; font-weight: 700; text-anchor: middle; paint-order: stroke; stroke: #0007; stroke-width: 2 }
.core-figure { font-size: 14px }
.edge-figure { font-size: 9px }

.spot { fill: #c4e58a22; stroke: var(--glow); stroke-width: 1.5; stroke-dasharray: 4 3.3 }

.mark { fill: none; stroke: #b9c3c6; stroke-width: 1.8 }
.mark[data-sign=ammonia] { stroke: #c9dc5a }
.mark[data-sign=rotten_eggs], .mark[data-sign=garbage] { stroke: #8fae5c }
.mark[data-sign=vinegar] { stroke: #dcaa68 }
.mark[data-sign=hard_crust] { stroke: #b9a27c; stroke-width: 5; stroke-dasharray: 17 3; stroke-linecap: butt }
.mark[data-sign=slimy_skin] { stroke: #5f9470; stroke-width: 4 }
.mark[data-sign=dusty_skin] { stroke: #d9c9a4; stroke-width: 3; stroke-dasharray: 0 5 }
.mark[data-sign=scraps_showing] { stroke: #ee8a4e; stroke-width: 5; stroke-dasharray: 2 17 }
.mark[data-sign=frozen_skin] { stroke: #d7ecff; stroke-width: 5 }
.mark[data-sign$=_seepage] { stroke: #94601f; stroke-width: 5 }
.mark[data-sign=ponded] { fill: #4b93c9; stroke: #4b93c9 }
.mark[data-sign=sodden_base] { stroke: #3b7aa8; stroke-width: 5 }
.mark[data-sign=smoke] { stroke: #8792a8; stroke-width: 8; opacity: .8 }
.mark[data-sign=flies] { stroke-width: 2.8 }
.mark[data-sign=ants] { stroke: #d9764a; stroke-width: 2.8 }
.mark[data-sign=toadstools] { fill: #d8c8a8; stroke: #d8c8a8 }
.mark[data-sign=worms] { fill: #7cc36a; stroke: #7cc36a; stroke-width: 1.2 }
.mark[data-sign=layered] { stroke: #a6b060; stroke-width: 3; opacity: .55 }
.mark[data-sign=voids] { stroke: #0d0e0c; stroke-width: 8 }
.mark[data-sign=black_core] { stroke: #0c110e; stroke-width: 12 }
.mark[data-sign=pale_core] { stroke: #d5cfbf; stroke-width: 12 }
.mark[data-sign=packed] { stroke: #241b12; stroke-width: 12; stroke-linecap: square }
.mark[data-sign=charred] { stroke: #000; stroke-width: 10; stroke-dasharray: 0 12 }

@media (prefers-reduced-motion: no-preference) {
  .mark[data-sign$=_steam], .mark[data-sign=smoke] { animation: rise 2.6s ease-in-out infinite alternate }
}

@keyframes rise { to { opacity: .35; translate: 0 -2px } }
