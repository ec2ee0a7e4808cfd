/* Only the findings scroll, so the buttons stay in view however many there are. */
dialog.opened[open] { display: flex; flex-direction: column; }
.findings { min-height: 3rem; margin-inline: -0.25rem; padding-inline: 0.25rem; overflow-y: auto; overflow-wrap: anywhere; }
.all-at-once { padding-top: 0.75rem; border-top: 1px solid var(--border); }
