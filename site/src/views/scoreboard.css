.scoreboard {
  display: flex;
  align-items: center;
  gap: 12px;
  padding: 6px 14px 6px 6px;
  border-radius: 12px;
  background: rgb(250 244 230 / 0.92);
  pointer-events: auto;
}

ol { display: flex; gap: 4px; margin: 0; padding: 0; list-style: none }
li { margin: 0 }

li > * {
  display: block;
  padding: 5px 9px;
  border: 1px solid transparent;
  border-radius: 7px;
  color: var(--faint-ink);
  font-size: 0.8rem;
  font-weight: 600;
  line-height: 1.3;
  white-space: nowrap;
}

.next > * { border: 1px dashed var(--faint-ink); color: var(--ink) }
li > [aria-pressed="true"] { background: #fff; border-color: var(--rule) }
li > :disabled { opacity: 1 }
li > .caught { color: var(--catch) }

.score { margin: 0; color: var(--faint-ink); font-size: 0.8rem; white-space: nowrap }
.score strong { color: var(--ink); font: 700 1.5rem/1 var(--font-heading) }

@media (max-width: 680px) {
  .scoreboard { grid-column: 1 / -1; justify-content: space-between; margin-top: 6px; padding: 2px 10px 2px 2px }
  li > * { padding: 4px 7px; font-size: 0.75rem }
  .score strong { font-size: 1.2rem }
}
