/* A row in a table's cell wouldn't wrap, and its badges would leave the reason no room. */
.mark { flex-wrap: wrap }
.mark q { flex-basis: 100%; min-width: 9rem }
