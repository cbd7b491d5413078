.results {
  display: grid;
  justify-items: center;
  gap: 1rem;
  max-width: 32rem;
  margin: 1rem auto 0;
  overflow-wrap: anywhere;
  text-align: center;
}

.trophy {
  display: grid;
  place-items: center;
  width: 8rem;
  height: 8rem;
  border: 0.7rem dashed #fbf7ea;
  border-radius: 50%;
  background: #d9a93f;
  box-shadow: 0 0 5rem #e8c17077;
  color: var(--primary-foreground);
}

.trophy :global(svg) { width: 3.5rem; height: 3.5rem; }
h1 { margin: 0; outline: none; font-size: clamp(2.75rem, 8vw, 4.5rem); line-height: 1.1; }
.ending { color: var(--primary); font-size: 1.2rem; }
ol { gap: 0.75rem; width: 100%; margin: 0.5rem 0 0; }
li { display: grid; grid-template-columns: 3.5rem 1fr auto; margin: 0; font-size: 1.15rem; text-align: start; }
li .rebuys { font-size: 0.9rem; }
.rebuys { color: var(--primary); font-size: 1.2rem; }
button { max-width: 100%; white-space: normal; }
b { color: var(--primary); }
small { align-self: center; color: var(--muted-foreground); }

@media (prefers-reduced-motion: no-preference) {
  .trophy { animation: toss 1s ease-out; }
}

@keyframes toss {
  from { rotate: y 720deg; scale: 0.3; }
}
