.entries { width: min(600px, 94vw); max-width: none; background: var(--paper) }

h2 { margin: 0; font: 700 1.3rem/1.2 var(--font-heading) }
p { margin: 2px 0 0; color: var(--faint-ink); font-size: 0.85rem }
strong { display: block; color: var(--ink) }

ul { margin: 14px 0 0; padding: 0; list-style: none }

li {
  display: grid;
  grid-template-columns: auto minmax(0, 1fr) auto;
  align-items: center;
  gap: 6px 12px;
  margin: 0;
  padding: 9px 0;
  border-top: 1px solid var(--rule);
}

li p { margin: 0; line-height: 1.35 }
li button { border: 1px solid var(--rule); background: #fffdf7 }

@media (max-width: 680px) {
  li { grid-template-columns: auto minmax(0, 1fr) }
  li button { grid-column: 2; justify-self: start }
}
