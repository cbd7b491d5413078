.dial {
  --ring-color: var(--primary);
  container-type: inline-size;
  display: grid;
  place-items: center;
  width: 100%;
}

.on-break { --ring-color: var(--eased); }
.last-minute { --ring-color: var(--steeper); color: var(--steeper); }
.paused { --ring-color: var(--input); color: var(--muted-foreground); }

.dial > * { grid-area: 1 / 1; }
svg { width: 100%; height: auto; rotate: -90deg; filter: drop-shadow(-0.75rem 0 1rem #0007); }
.clay { fill: #07211a; stroke: #ffffff22; }
.spots { fill: none; stroke: #e9e0c6; stroke-width: 12; }
.track, .ring { fill: none; stroke: #ffffff14; stroke-width: 5; }
.ring { stroke: var(--ring-color); transition: stroke 0.4s; }

.face { z-index: 1; text-align: center; }
.face .eyebrow { margin: 0; font-size: 4.4cqi; }
.face h1.eyebrow { color: var(--primary); font-size: 5.5cqi; }
[role="timer"] { font-size: 22cqi; font-weight: 700; letter-spacing: -0.02em; line-height: 1.2; }
