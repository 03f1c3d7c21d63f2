form { max-width: none }
select { width: fit-content }
.gauges { display: flex; flex-wrap: wrap; gap: .9rem 2rem }
.gauge { display: flex; flex-wrap: wrap; gap: .1rem .4rem; position: relative; padding-top: 1.3rem }
.gauge h3 { position: absolute; inset: 0 0 auto; border-bottom: 1px solid var(--line); text-transform: none; font-size: .8rem }
.gauge label { width: 6.1rem; margin: .2rem 0 0; gap: .15rem; font-size: .82rem }
