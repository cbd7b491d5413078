.schedule { max-height: 21rem; }
.on-break { color: var(--eased); }
