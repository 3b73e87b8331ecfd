.score-fields { display: grid; gap: 0.625rem; padding: 0 }

.choices { display: flex; gap: 0.3125rem }
.choices button { flex: 1; min-width: 0; min-height: 2.75rem; padding-inline: 0 }
.choices button[aria-pressed=true] {
  border-color: var(--primary);
  color: var(--primary-foreground);
  background: var(--primary);
  --red-suit: currentColor;
}
.choices :global(.suit) { font-size: 1.375rem }

.stepper { display: grid; grid-template-columns: 4rem 1fr 4rem; align-items: center; margin-top: 0.375rem }
.stepper button { min-height: 3rem }
.stepper output { display: grid; text-align: center; line-height: 1.25 }

.preview { min-height: 2.25rem; font: 600 1.5rem var(--font-heading); text-align: center }
