.halves { display: grid; grid-template-columns: repeat(auto-fit, minmax(min(31rem, 100%), 1fr)); gap: .75rem }
.row-head { display: grid; grid-template-columns: minmax(0, 1fr); gap: .45rem; padding-block: .55rem .7rem }
.row-head header { display: flex; flex-wrap: wrap; align-items: center; gap: 0 .3rem }
.row-head h2 { margin: 0 .4rem 0 0; overflow-wrap: anywhere }
.lamp-head { display: flex; flex-wrap: wrap; align-items: center; gap: .6rem; padding-block: .6rem }
.about { flex: 1; min-width: 0; overflow: hidden; text-overflow: ellipsis; white-space: nowrap }
