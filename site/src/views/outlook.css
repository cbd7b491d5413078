.outlook {
  display: grid;
  grid-template-columns: repeat(auto-fit, minmax(min(100%, 18rem), 1fr));
  align-items: start;
  gap: 1rem 1.5rem;
}

.drift { font-size: 1rem; }
.steeper { color: var(--steeper); }
.eased { color: var(--eased); }
