.record { overflow-wrap: anywhere; }
.record select { width: 100%; min-width: 0; }
