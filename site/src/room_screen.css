.table-progress { flex-wrap: wrap; align-items: baseline }
.table-progress > strong { flex: none; width: 4.5rem }
.rounds { display: flex; flex: 1 1 18rem; flex-flow: row wrap; gap: 0.5rem 0.75rem }
.rounds .board-chips { gap: 0.125rem }

.board-chip.unconfirmed { border: 2px solid #a86a00; color: #3d2700; background: #ffdf94 }
.board-chip.disputed { border: 0; color: #fff; background: #b42b2b }
.board-chip.unplayed { border: 0; background: var(--muted); text-decoration: line-through }
