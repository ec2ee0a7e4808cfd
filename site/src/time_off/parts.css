.as-of { min-width: 0; overflow-wrap: anywhere; }
.balance { font-weight: 600; }
