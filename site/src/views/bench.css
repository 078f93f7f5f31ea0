.bench { display: grid; grid-template-columns: 1fr auto; align-items: baseline; gap: 4px }
h2 { margin: 0; font: 700 1.1rem var(--font-heading) }
.grams { font-weight: 600 }

.picture { grid-column: 1 / -1; position: relative; width: 100%; max-width: 360px; margin-inline: auto }
svg { display: block; width: 100%; height: auto }

polyline { fill: none; stroke-width: 12.5; stroke-linecap: round; stroke-linejoin: round }
.edge { stroke: #5a3519; stroke-width: 13.7 }
.wood { stroke: #edbd6d; stroke-linecap: butt }
.paint { stroke: #d9482b }
.stripe { stroke: #5a3519; stroke-width: 1.6; stroke-dasharray: 0 3.4 }

text { fill: var(--ink); font-size: 3.9px; font-weight: 600 }

small { grid-column: 1 / -1; color: var(--faint-ink); font-size: 0.75rem; line-height: 1.25 }
.picture small { position: absolute; inset: auto 28% 2%; text-align: center }

.coin {
  position: absolute;
  width: 9%;
  height: auto;
  min-height: 0;
  aspect-ratio: 1;
  padding: 0;
  translate: -50% -50%;
  border: 1.5px dashed #5a3519;
  border-radius: 50%;
  background: rgb(255 255 255 / 0.3);
}

.coin:hover { background: rgb(255 255 255 / 0.7) }

.coin[aria-pressed="true"] {
  border: 2px solid #4c565f;
  background: radial-gradient(circle at 35% 30%, #f4f6f8, #8e99a3);
}

/* This is the strip of tape. */
.coin[aria-pressed="true"]::after {
  content: "";
  position: absolute;
  inset: -45% 22%;
  rotate: var(--tape-angle, -42deg);
  background: rgb(255 252 230 / 0.65);
  box-shadow: 0 0 1px rgb(0 0 0 / 0.5);
}

.coin:nth-of-type(n + 4) { --tape-angle: 42deg }
