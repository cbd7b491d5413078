.top-bar { display: flex; align-items: center; gap: 0.25rem; min-height: 4rem; }

.wordmark {
  display: flex;
  align-items: center;
  gap: 0.6rem;
  margin-inline-end: auto;
  color: var(--primary);
  font: 700 1.35rem var(--font-heading);
  white-space: nowrap;
}
