h2[autofocus] { outline: none }
.notice { display: grid; gap: .75rem }
.notice p { margin: 0; overflow-wrap: anywhere }
.notice strong { display: block }
.notice span { white-space: nowrap }
