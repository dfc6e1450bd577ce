.time-away { display: flex; flex-wrap: wrap; align-items: center; gap: .5rem 1rem }
.time-away > div { flex: 1 1 16rem }
.time-away p { margin: 0 }
