.white { --clay: #e9e4d6; --spot: #35569c; }
.red { --clay: #c8352f; }
.blue { --clay: #2d62c4; }
.green { --clay: #1f9a55; }
.black { --clay: #26262b; --edge: #fff4; }
.purple { --clay: #7b44b8; }
.yellow { --clay: #ecc530; --spot: #40330a; }
.orange { --clay: #e87a22; }
.pink { --clay: #e877a8; }
.gray { --clay: #85898f; }

.clay { fill: var(--clay); stroke: var(--edge, #0007); stroke-width: 0.8; }
.spots { fill: none; stroke: var(--spot, #f6f0df); }
.inlay { fill: #fbf7ea; stroke: #0003; }

.token {
  flex: none;
  width: var(--chip-size, 2.6rem);
  height: var(--chip-size, 2.6rem);
  filter: drop-shadow(0 1px 2px #0008);
}

.token text {
  fill: #1b1b1b;
  font-weight: 700;
  text-anchor: middle;
  dominant-baseline: central;
}

.piles {
  display: flex;
  flex-wrap: wrap;
  align-items: end;
  justify-content: center;
  gap: 1rem clamp(0.75rem, 3vw, 2.25rem);
  margin: 0;
  padding: 0;
  list-style: none;
}

.piles li { display: grid; justify-items: center; margin: 0; }
.piles small { color: var(--muted-foreground); }
.pile-count { margin-top: 0.5rem; font-size: 1.15rem; font-weight: 700; }
.chip-columns { display: flex; flex-wrap: wrap; align-items: end; justify-content: center; }

.chip-columns svg {
  width: var(--column-size, clamp(4rem, 7vw, 5.25rem));
  height: auto;
  filter: drop-shadow(0 4px 4px #0007);
}
