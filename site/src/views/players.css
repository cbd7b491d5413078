.seats { margin: 0; padding: 0; list-style: none; }

.seats li {
  display: flex;
  align-items: center;
  gap: 0.5rem;
  min-height: 3rem;
  margin: 0;
  border-top: 1px solid var(--border);
}

.name { flex: 1; overflow: hidden; font-size: 1.1rem; text-overflow: ellipsis; white-space: nowrap; }
.out .name { color: var(--muted-foreground); text-decoration: line-through; }
.knock-out, .place { flex: none; width: 6rem; text-align: center; }
.place { color: var(--primary); font-weight: 700; }
