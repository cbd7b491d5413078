.seats { margin: 0; padding: 0; list-style: none; }

.seats li {
  display: flex;
  align-items: center;
  gap: 0.5rem;
  min-height: 3rem;
  margin: 0;
  border-top: 1px solid var(--border);
}

.who { display: flex; flex: 1; align-items: baseline; gap: 0.5rem; min-width: 0; }
.name { overflow: hidden; font-size: 1.1rem; text-overflow: ellipsis; white-space: nowrap; }
.out .name { color: var(--muted-foreground); text-decoration: line-through; }
.knock-out, .place { flex: none; width: 6rem; text-align: center; }
.place { color: var(--primary); font-weight: 700; }
.rebuys { flex: none; color: var(--primary); }
.ways-back { display: flex; flex: none; gap: 0.25rem; }

/* There's no room for two buttons beside a name, so they go below it, and every row allows for that. */
.has-entries li {
  display: grid;
  grid-template-columns: minmax(0, 1fr) auto;
  align-content: center;
  gap: 0.1rem 0.5rem;
  min-height: 4.75rem;
}

.has-entries .out .place { grid-area: 1 / 2 / span 2; }

.add-player { display: flex; flex-flow: row wrap; gap: 0.5rem; max-width: none; }
.add-player input { flex: 1 1 8rem; width: 0; }
.undo { justify-self: start; max-width: 100%; overflow-wrap: anywhere; text-align: start; white-space: normal; }
