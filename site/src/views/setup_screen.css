.setup { display: grid; grid-template-columns: minmax(0, 1fr); gap: 1.25rem; }
hgroup { grid-column: 1 / -1; margin-bottom: 0.25rem; }
h1 { font-size: clamp(2rem, 4.5vw, 3rem); line-height: 1.1; }
hgroup p { max-width: 46rem; margin-top: 0.5rem; color: #cfe0d5; font-size: 1.05rem; }

.felt {
  padding: 1.1rem 1.5rem;
  border: 0.5rem solid #3b2516;
  border-radius: clamp(2rem, 9vw, 8rem);
  background: radial-gradient(ellipse, #19684a, #0f4632);
  box-shadow: inset 0 0 1.25rem #0009;
  --muted-foreground: #d5e6db;
}

.stacks-left { text-align: center; }
.late { color: var(--steeper); text-align: center; }
.start { justify-content: center; }
.start button { flex: 0 1 14rem; }
.blocked { padding-block: 4rem; text-align: center; }
.blocked p { color: var(--steeper); font-size: 1.1rem; }

@media (width > 56rem) {
  .setup { grid-template-columns: minmax(0, 5fr) minmax(0, 6fr); }
}
