/* This height cuts a row in half, which shows that there are more. */
.schedule { max-height: 21.1rem; }
.schedule :global(tbody :is(td, th)) { height: auto; padding-block: 0.35rem; }
.on-break { color: var(--eased); }
