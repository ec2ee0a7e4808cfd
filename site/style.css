@import "stet/look";

@palette { color: #4f49c2 }

:root {
  --font-heading: "Iowan Old Style", Charter, "Palatino Linotype", Palatino, Georgia, serif;
  --font-size: 15px;
  --radius: 10px;

  /* Cool colors are rest and warm ones are waking, on every screen. */
  --moon: #ffe9b3;
  --rest: light-dark(#8f9bf0, #5561d6);
  --incident: light-dark(#dd4b39, #ff7a66);
  --settling: light-dark(#eea236, #ffc26b);
}

h1 { font-size: 2rem; font-weight: 500; letter-spacing: -0.01em; }
h2 { font-size: 1.25rem; font-weight: 500; }

.sky {
  display: grid;
  gap: 1.75rem;
  padding: clamp(1.1rem, 3vw, 2rem);
  border-radius: 18px;
  color: #eef0ff;
  --muted-foreground: #b4b9e4;
  background:
    radial-gradient(1px 1px at 31% 14%, #fffc 99%, transparent),
    radial-gradient(1.5px 1.5px at 44% 27%, #fff9 99%, transparent),
    radial-gradient(1px 1px at 53% 9%, #fffa 99%, transparent),
    radial-gradient(1.5px 1.5px at 68% 12%, #fffc 99%, transparent),
    radial-gradient(1px 1px at 83% 7%, #fff8 99%, transparent),
    radial-gradient(1px 1px at 94% 15%, #fffa 99%, transparent),
    radial-gradient(55% 90% at 108% 112%, #e8875a59, transparent),
    linear-gradient(160deg, #10122e, #1d1f52 65%, #2b2560);
}

.phase-rest { background: var(--rest); }
.phase-incident { background: var(--incident); }
.phase-settling { background: var(--settling); }
.phase-too_short { background: repeating-linear-gradient(135deg, var(--settling) 0 1.5px, transparent 1.5px 5px); }

.sky.waiting { place-items: center; padding-block: 5rem; font: 1.4rem var(--font-heading); }

.panels {
  display: grid;
  grid-template-columns: repeat(auto-fit, minmax(min(100%, 19rem), 1fr));
  align-items: start;
  gap: 2rem;
}

.panels > section:not(.card) { padding-top: 0; border-top: 0; }

.pair { display: grid; grid-template-columns: 1fr 1fr; align-items: start; gap: 0.75rem; }
.pair input { width: 100%; min-width: 0; }
