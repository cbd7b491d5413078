.rehearsal { padding: 0.5rem 0.5rem 0.5rem 1rem; border: 1px dashed var(--primary); border-radius: 1rem; }
.rehearsal p { flex: 1 1 12rem; }

.stage {
  display: grid;
  grid-template-columns: minmax(0, 1fr);
  align-items: center;
  gap: 1.5rem 4vw;
  padding-block: 0.5rem 1rem;
}

.clock { display: grid; gap: 1.25rem; place-self: start center; width: min(100%, 20rem); }
.controls { justify-content: center; }
.last-entries { color: var(--primary); font-size: clamp(1.3rem, 2.2vw, 2.2rem); font-weight: 700; text-align: center; }
.board { container-type: inline-size; text-align: center; }
.board .eyebrow { font-size: max(0.8rem, 1.7cqi); }
.blinds { font-weight: 700; letter-spacing: -0.02em; line-height: 1.15; white-space: nowrap; }

.figures {
  display: grid;
  grid-template-columns: 1fr 1fr;
  gap: 1rem 2rem;
  margin: 3.5cqi 0 0;
  padding-top: 3.5cqi;
  border-top: 1px solid #ffffff2a;
}

.figures > div { display: block; }
.figures dd { margin: 0.2rem 0 0; font-size: max(1.5rem, 4cqi); font-weight: 700; }

.in-play {
  --chip-size: max(2.4rem, 6cqi);
  display: flex;
  flex-wrap: wrap;
  justify-content: center;
  gap: 0.25rem;
}

@media (width > 50rem) {
  .stage { grid-template-columns: minmax(0, 1fr) minmax(0, 2fr); }
  .clock { width: 100%; }
  .board { text-align: start; }
  .figures { display: flex; flex-wrap: wrap; justify-content: space-between; }
}

.desk { display: grid; grid-template-columns: minmax(0, 1fr); align-items: start; gap: 1.25rem; }

@media (width > 50rem) {
  .desk { grid-template-columns: minmax(0, 1fr) minmax(0, 2fr); }
  .desk.has-entries { grid-template-columns: minmax(20rem, 1fr) minmax(0, 2fr); }
}
