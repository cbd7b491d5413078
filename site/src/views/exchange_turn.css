.turn {
  container-type: inline-size;
  display: grid;
  grid-auto-columns: minmax(0, 1fr);
  gap: 0.9rem 2rem;
  max-width: none;
}

.hands-in { display: grid; align-self: end; gap: 0.9rem; }
h3 { margin: 0; overflow-wrap: anywhere; font-size: 1.5rem; }
.count { --chip-size: 4rem; display: flex; align-items: center; gap: 0.9rem; font-size: 1.75rem; }
.count input { flex: 1; width: 0; height: 4rem; font-size: 2rem; font-weight: 700; text-align: center; }

.turn button { place-self: start stretch; }

.receives {
  display: grid;
  place-content: center;
  gap: 0.5rem;
  overflow-wrap: anywhere;
  padding: 1rem;
  border-radius: 1rem;
  background: radial-gradient(ellipse, #165c42, #0f4632);
  box-shadow: inset 0 0 1.25rem #0007;
  font-size: 1.1rem;
  text-align: center;
}

strong { display: inline-block; color: var(--primary); }
.miscount { color: #ffcab5; }

/* Even the largest swap has to leave its count, its rounding and its button above a keyboard. */
@container (width < 34rem) {
  .receives { --column-size: 2.5rem; min-height: 13rem; }
}

@container (width >= 34rem) {
  .receives { grid-area: 1 / 2 / span 2; min-height: 15rem; }
}
