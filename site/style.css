@import "stet/look";

@palette { color: #e8c170 }

/* The page is a card table, so it's green felt whatever the device's theme is. */
.dark {
  --background: #0b2c21;
  --foreground: #f6f0df;
  --card: #0b2c21;
  --popover: #0b2c21;
  --muted: #164233;
  --secondary: #1b4c3a;
  --accent: #225a45;
  --muted-foreground: #b7d0c2;
  --border: #25533f;
  --input: #80ad97;
  --primary: #e8c170;
  --primary-text: #e8c170;
  --primary-foreground: #221a05;
  --steeper: #ffab8a;
  --eased: #8fd8ee;
  --font-heading: "Iowan Old Style", "Palatino Linotype", Palatino, "Liberation Serif", serif;
  --radius: 10px;
}

.page {
  min-height: 100dvh;
  padding: 0 max(clamp(0.75rem, 3vw, 2rem), 50vw - 54rem) 3rem;
  background: radial-gradient(ellipse 90% 44rem at 50% 14rem, #155a40, #071f17) #071f17;
  font-variant-numeric: lining-nums tabular-nums;
}

:where(p) { margin-block: 0; }

.panel {
  display: grid;
  grid-template-columns: minmax(0, 1fr);
  align-content: start;
  gap: 1rem;
  padding: clamp(0.9rem, 2vw, 1.4rem);
  border: 1px solid var(--border);
  border-radius: 1rem;
  background: var(--card);
  box-shadow: 0 0.5rem 1.5rem #0004;
}

.panel > header {
  display: flex;
  flex-wrap: wrap;
  align-items: center;
  justify-content: space-between;
  gap: 0.5rem 1rem;
}

.panel h2 { margin: 0; font: 700 1.5rem var(--font-heading); }

.panels {
  display: grid;
  grid-template-columns: minmax(0, 1fr);
  align-content: start;
  gap: 1.25rem;
}

.eyebrow {
  color: var(--muted-foreground);
  font: 600 0.8rem var(--font-sans);
  letter-spacing: 0.14em;
  text-transform: uppercase;
}

.refusal { color: var(--steeper); }

button.large {
  min-height: 3rem;
  padding-inline: 1.5rem;
  font-size: 1.05rem;
}

@media (width > 50rem) {
  dl.shortcuts { display: flex; justify-content: center; gap: 2rem; margin-top: 1.25rem; }
  dl.shortcuts > * { gap: 0.5rem; border: 0; color: var(--muted-foreground); }
}
