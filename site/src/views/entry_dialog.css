.entry { display: grid; grid-template-columns: minmax(0, 1fr); gap: 1rem; text-align: center; }
h2 { margin: 0; outline: none; overflow-wrap: anywhere; font: 700 1.5rem var(--font-heading); }
p { font-size: 1.05rem; }
strong { display: inline-block; color: var(--primary); }
.bare { color: var(--steeper); }
.row button { flex: 1; }

.felt {
  padding: 1rem;
  border-radius: 1rem;
  background: radial-gradient(ellipse, #19684a, #0f4632);
  box-shadow: inset 0 0 1.25rem #0007;
  --muted-foreground: #d5e6db;
}
