.chart { margin: 0; }
svg { width: 100%; height: auto; max-height: 21rem; }

.played { --shade: #3f6555; }
.running { --shade: var(--primary); }
.planned { --shade: #3aa374; }

.bar { fill: var(--shade); stroke: var(--card); stroke-width: 1; }
line.opening { stroke: var(--foreground); stroke-width: 1.5; stroke-dasharray: 3 3; }
.axes line { stroke: var(--border); }
.axes .finish { stroke: var(--foreground); }
.axes text { fill: var(--muted-foreground); font-size: 15px; }

figcaption {
  display: flex;
  flex-wrap: wrap;
  justify-content: center;
  gap: 0.25rem 1rem;
  color: var(--muted-foreground);
  font-size: 0.8rem;
}

figcaption span { display: flex; align-items: center; gap: 0.35rem; }
figcaption span::before { content: ""; width: 0.8rem; height: 0.8rem; background: var(--shade); }
figcaption .opening::before { height: 0; border-top: 2px dashed var(--foreground); }

@media (prefers-reduced-motion: no-preference) {
  .bar { transition: y 0.5s, height 0.5s; }
}
