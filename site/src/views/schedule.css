.schedule { max-height: 22rem; }
.schedule :global(tbody :is(td, th)) { height: auto; padding-block: 0.35rem; }
.on-break { color: var(--eased); }
