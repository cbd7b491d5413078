.exchange { border-color: var(--primary); }
.exchange h2 { font-size: clamp(1.6rem, 3vw, 2.2rem); }
.queue { --gap: 0.4rem; }
.queue button { max-width: 100%; overflow: hidden; border-radius: 2rem; }
.queue [aria-pressed="true"] { background: var(--primary); color: var(--primary-foreground); }
.wrap-up { display: flex; flex-wrap: wrap; align-items: center; gap: 1rem; outline: none; }
.wrap-up p { flex: 1 1 16rem; font-size: 1.1rem; }
.missing { color: var(--steeper); }
