@import "stet/look";

@palette { color: #4f49c2 }

:root {
  --font-heading: "Iowan Old Style", Charter, "Palatino Linotype", Palatino, Georgia, serif;
  --font-size: 15px;
  --radius: 10px;

  /* Cool colors are rest and warm ones are waking, on every screen. */
  --moon: #ffe9b3;
  --rest: light-dark(#8f9bf0, #5561d6);
  --incident: light-dark(#dd4b39, #ff7a66);
  --settling: light-dark(#eea236, #ffc26b);
}

h1 { font-size: 2rem; font-weight: 500; letter-spacing: -0.01em; }
h2 { font-family: var(--font-heading); font-size: 1.3rem; font-weight: 500; }

.sky {
  display: grid;
  gap: 1.75rem;
  padding: 2rem clamp(1.1rem, 3vw, 2rem) clamp(1.1rem, 3vw, 2rem);
  border-radius: 18px;
  color: #eef0ff;
  --muted-foreground: #b4b9e4;
  background:
    radial-gradient(1px 1px at 31% 14px, #fffc 99%, transparent),
    radial-gradient(1.5px 1.5px at 44% 22px, #fff9 99%, transparent),
    radial-gradient(1px 1px at 56% 12px, #fffa 99%, transparent),
    radial-gradient(1.5px 1.5px at 71% 26px, #fffc 99%, transparent),
    radial-gradient(1px 1px at 83% 15px, #fff8 99%, transparent),
    radial-gradient(1px 1px at 96% 34px, #fffa 99%, transparent),
    radial-gradient(55% 90% at 108% 112%, #e8875a59, transparent),
    linear-gradient(160deg, #10122e, #1d1f52 65%, #2b2560);
}

.phase-rest { background: var(--rest); }
.phase-incident { background: var(--incident); }
.phase-settling { background: var(--settling); }
.phase-too_short { background: repeating-linear-gradient(135deg, var(--settling) 0 1.5px, transparent 1.5px 5px); }

.sky.waiting { place-items: center; padding-block: 5rem; font: 1.4rem var(--font-heading); }

/* It stays in the window, since a form's button can be far down the page. */
.unsaved { position: sticky; top: 3.75rem; z-index: 5; box-shadow: 0 2px 10px #0003; }

.panels {
  display: grid;
  grid-template-columns: repeat(auto-fit, minmax(min(100%, 18rem), 1fr));
  gap: 1rem;
}

.card > h2 { margin: 0; }
.card > :not(dialog) { margin-block: 0; }
.card footer { padding-top: 0; border-top: 0; }

.entry { gap: 0.75rem; }

.pair { display: grid; grid-template-columns: 1fr 1fr; align-items: start; gap: 0.75rem; }
.pair input { width: 100%; min-width: 0; }

.grade-quiet { background: var(--rest); }
.grade-disturbed { background: var(--settling); }
.grade-bad { background: var(--incident); }

.legend {
  display: flex;
  flex-wrap: wrap;
  gap: 0.35rem 1.5rem;
  margin-top: 0.75rem;
  color: var(--muted-foreground);
  font-size: 0.85rem;
}

.legend b { color: var(--foreground); font-weight: 600; }
.legend i { display: inline-block; width: 0.8em; height: 0.8em; margin-right: 0.5em; border-radius: 3px; }

.headline h2 { font-size: clamp(1.6rem, 4vw, 2.3rem); font-weight: 400; line-height: 1.15; overflow-wrap: anywhere; }
.headline strong { color: var(--moon); font-weight: 400; }

.footnote { font-size: 0.87rem; }

.named { display: inline-flex; align-items: center; gap: 0.6rem; }
.named b { font-weight: 600; overflow-wrap: anywhere; white-space: normal; }

/* A data table's usual gap after a column of numbers would cut this heading short. Below this width it has cards. */
@container (width > 768px) { .balances :is(th, td):last-child { padding-inline-start: 1rem; } }

/* This dialog is drawn inside a table's cell, and would inherit the cell's layout. */
dialog.rename { text-align: start; white-space: normal; overflow-wrap: anywhere; }

/* All seven screens have to fit along the bottom of a phone. */
@media (width < 480px) { .shell nav a { flex: 1 1 0; min-width: 0; padding-inline: 0; } }
@media (width < 400px) { .segmented button { padding-inline: 0.4rem; font-size: 0.87rem; } }
@media (720px <= width < 980px) { .shell nav svg { display: none; } }
