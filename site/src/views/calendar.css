.today {
  height: auto;
  margin-top: 8px;
  padding: 4px 10px;
  border: 0;
  background: rgb(250 244 230 / 0.92);
  font-weight: 400;
  pointer-events: auto;
}

h2 { margin: 0; font: 700 1.3rem/1.2 var(--font-heading) }
p { margin: 2px 0 0; color: var(--faint-ink); font-size: 0.85rem }

.days { width: min(660px, 94vw); max-width: none; background: var(--paper); pointer-events: auto }

ul {
  display: grid;
  grid-template-columns: repeat(auto-fill, minmax(min(160px, 45%), 1fr));
  gap: 12px;
  margin: 14px 0 0;
  padding: 0;
  list-style: none;
}

li { margin: 0 }

li button {
  display: grid;
  gap: 1px;
  justify-content: stretch;
  width: 100%;
  height: 100%;
  padding: 6px;
  border: 1px solid var(--rule);
  border-radius: 12px;
  background: #fffdf7;
  text-align: left;
  white-space: normal;
}

li button:hover, li button[aria-current="true"] { border-color: var(--rust); box-shadow: 0 0 0 1px var(--rust) }
li strong { font: 700 1.05rem var(--font-heading) }
li small, .best { color: var(--faint-ink); font-size: 0.75rem }

.postcard { width: 100%; height: auto; margin-bottom: 4px; border-radius: 7px }
.best { display: flex; align-items: center; justify-content: space-between; margin-top: 4px }

.stars { display: inline-flex; gap: 1px; color: #c4b898; font-size: 1rem }
.stars span { display: flex }
.earned { color: #c98a12 }
.earned :global(svg) { fill: #f7c53d }

.summary {
  display: flex;
  align-items: center;
  gap: 14px;
  width: fit-content;
  margin: 6px 0 0 auto;
  padding: 10px 14px;
  border-radius: 14px;
  background: var(--paper);
  box-shadow: 0 6px 24px rgb(16 36 24 / 0.35);
  pointer-events: auto;
}

.summary .stars { font-size: 1.5rem }
.summary button { flex: none }

@media (prefers-reduced-motion: no-preference) {
  .summary { animation: rise 0.5s ease-out }
}

@keyframes rise {
  from { opacity: 0; translate: 0 16px }
}

@media (max-width: 680px) {
  .today { margin: 0; font-size: 0.75rem }
  .today strong { display: none }
  .summary { gap: 8px; width: auto; padding: 6px 8px }
  .summary .stars { font-size: 0.9rem }
  .summary h2 { font-size: 1rem }
  .summary p { font-size: 0.72rem; line-height: 1.2 }
  .summary div { flex: 1 }
}
