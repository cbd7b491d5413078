.case { display: grid; gap: 0.4rem; }

.case-row {
  display: grid;
  grid-template-columns: 2.6rem minmax(0, 1.4fr) minmax(0, 1fr) minmax(0, 1fr) 2.25rem;
  align-items: center;
  gap: clamp(0.3rem, 1vw, 0.6rem);
}

.case-row input, .case-row select { width: 100%; min-width: 0; }
.add { justify-self: start; }
