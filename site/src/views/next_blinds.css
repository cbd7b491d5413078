.next-blinds { display: grid; grid-template-columns: minmax(0, 1fr); gap: 0.75rem; }
.next-blinds > .row, [role="status"].row { justify-content: center; }
[role="status"].row:empty { display: contents; }
.next { color: var(--primary); font-size: max(1.2rem, 4.2cqi); overflow-wrap: anywhere; }
.next-blinds > .row > button { border: 1px solid var(--input); }
.badge { font-size: max(0.85rem, 1.7cqi); }

.set-blinds {
  display: grid;
  grid-template-columns: minmax(0, 1fr);
  justify-self: center;
  gap: 0.5rem;
  width: min(100%, 22rem);
  padding: 1rem;
  border: 1px solid var(--border);
  border-radius: 1rem;
  background: var(--card);
  text-align: start;
}

.set-blinds button { flex: 1; }
.set-blinds .anyway { justify-self: end; color: var(--steeper); }
.typed-blinds { min-height: 1lh; font-size: 1.5rem; font-weight: 700; overflow-wrap: anywhere; }
.refusal { overflow-wrap: anywhere; }

@media (width > 50rem) {
  .next-blinds > .row, [role="status"].row { justify-content: start; }
  .set-blinds { justify-self: start; }
}
