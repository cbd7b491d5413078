.fields {
  display: grid;
  grid-template-columns: repeat(2, minmax(0, 1fr));
  gap: 0.75rem;
}

input, select { width: 100%; min-width: 0; }
textarea { min-height: 0; }

@media (width > 75rem) {
  .fields { grid-template-columns: 0.8fr 1.4fr 1fr 1fr; }
}
