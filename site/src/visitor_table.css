h3 { overflow-wrap: anywhere; }
.target { display: block; color: var(--muted-foreground); font-size: 0.74rem; white-space: normal; }
.visit { display: block; font-size: 0.82rem; white-space: nowrap; }
