.replay { display: flex; flex-direction: column; min-height: 0 }

p { margin: 0; color: var(--faint-ink); font-size: 0.75rem; line-height: 1.3 }

.close-up { display: flex; align-items: center; gap: 10px; height: 92px; flex: none }
.close-up svg { flex: none; width: 88px; height: 88px; border-radius: 50%; background: #dcebf0 }
.close-up strong { display: block; color: var(--ink); font-size: 0.82rem; font-variant-numeric: tabular-nums }

line, path { fill: none; stroke-linecap: round; stroke-linejoin: round }
.level { stroke: #a8c0c9; stroke-dasharray: 2 4 }
.lift { stroke: var(--trial); stroke-width: 1.8 }
.disc { stroke: var(--rust); stroke-width: 6 }

.heights { width: 100%; min-height: 0; margin-top: auto; overflow: visible }
.heights polygon { fill: var(--paper-shade) }
.heights circle { fill: var(--rust); stroke: #fff; stroke-width: 1.5 }
.ground { stroke: #7d9a58; stroke-width: 2 }
.tick { stroke: var(--rust); stroke-width: 2 }

input { flex: none; width: 100%; height: 22px; margin: 0 }

.figures { display: flex; justify-content: space-between; gap: 8px; font-size: 0.7rem; white-space: nowrap }

.blank {
  flex: 1;
  display: grid;
  place-items: center;
  margin: 8px 0 6px;
  padding: 16px 24px;
  border: 1px dashed var(--rule);
  border-radius: 10px;
  text-align: center;
}
