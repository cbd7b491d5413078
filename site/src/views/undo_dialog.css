h2, p { overflow-wrap: anywhere; }
.refusal { color: var(--steeper); }
