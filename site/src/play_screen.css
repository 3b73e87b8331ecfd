.seat-banner h2 { margin-block: 0.125rem; font-family: var(--font-heading); font-size: clamp(1.625rem, 5vw, 2.25rem) }
.seat-banner p { margin: 0; color: #d5e8dd; overflow-wrap: anywhere }

.board-cards { display: grid; grid-template-columns: repeat(auto-fill, minmax(min(20rem, 100%), 1fr)); gap: 1rem }
.next-round { min-height: 3rem }
