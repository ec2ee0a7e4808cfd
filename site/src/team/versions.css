.differences { margin-block: 1rem; }
.differences > p { margin: 0; }
.differences fieldset { display: grid; gap: 0.35rem; min-width: 0; margin: 0; }
.differences label { font-weight: 400; overflow-wrap: anywhere; }
.differences b { font-weight: 600; }
