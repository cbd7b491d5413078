h2, p { overflow-wrap: anywhere; }
