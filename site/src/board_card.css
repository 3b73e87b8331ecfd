.board-card { display: grid; gap: 0.75rem; align-content: space-between; padding: 1rem }
.board-card * { margin: 0 }
.board-card button { min-height: 2.75rem }
.my-turn { outline: 2px solid var(--primary) }

.board-heading { display: flex; align-items: center; gap: 0.75rem }
.board-heading p { font-size: 0.875rem }
.board-card .end { margin-inline-start: auto }
.board-card .points { margin-inline-start: auto; font-size: 1.5rem; font-variant-numeric: tabular-nums }

.answers { display: flex; gap: 0.5rem }
.answers button { flex: 1 }
