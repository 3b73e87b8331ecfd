.board-face { flex: none; width: 4rem; height: 4rem; border-radius: 0.5rem }
.board-face path { fill: #dcebe1; stroke: var(--card) }
.board-face .vulnerable path { fill: #b42b2b }
.board-face rect { fill: var(--felt) }
.board-face text { fill: #14382a; font-size: 10px; font-weight: 700; text-anchor: middle; dominant-baseline: central }
.board-face .vulnerable text { fill: #fff }
.board-face > text { fill: #fff; font-size: 19px }

.suit.red { color: var(--red-suit) }

.tally-bar { display: block; min-width: 5rem; height: 0.5rem; border-radius: 1rem; background: var(--border); overflow: hidden }
.tally-bar > span { display: block; height: 100%; background: var(--primary-text); print-color-adjust: exact }
