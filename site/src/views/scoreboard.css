.scoreboard {
  display: flex;
  align-items: center;
  gap: 12px;
  padding: 6px 14px 6px 6px;
  border-radius: 12px;
  background: rgb(250 244 230 / 0.92);
  pointer-events: auto;
}

ol { display: flex; gap: 4px; margin: 0; padding: 0; list-style: none }
li { margin: 0 }

li > * {
  display: block;
  padding: 5px 9px;
  border: 1px solid transparent;
  border-radius: 7px;
  color: var(--faint-ink);
  font-size: 0.8rem;
  font-weight: 600;
  line-height: 1.3;
  white-space: nowrap;
}

.next > * { border: 1px dashed var(--faint-ink); color: var(--ink) }
li > [aria-pressed="true"] { background: #fff; border-color: var(--rule) }
li > .caught { color: var(--catch) }

.score { margin: 0; color: var(--faint-ink); font-size: 0.8rem; white-space: nowrap }
.score strong { color: var(--ink); font: 700 1.5rem/1 var(--font-heading) }
