.flag {
  display: inline-block;
  padding: 0.2em 0.5em;
  border-radius: 2px 7px 7px 2px;
  color: var(--ink);
  font: 700 1em/1.2 var(--font-sans);
}

.flags { width: min(440px, 94vw); max-width: none; background: var(--paper) }
.flags h2 { margin: 0; font: 700 1.3rem/1.2 var(--font-heading) }
.flags p { margin: 2px 0 0; color: var(--faint-ink); font-size: 0.85rem }

ul { display: grid; grid-template-columns: repeat(5, 1fr); gap: 6px; margin: 14px 0 0; padding: 0; list-style: none }
li { margin: 0 }

li button {
  width: 100%;
  padding: 14px 0;
  border: 1px solid var(--rule);
  border-radius: 12px;
  background: #fffdf7;
  font-size: 1.1rem;
  text-align: center;
}

li button:hover, li button[aria-current="true"] { border-color: var(--rust); box-shadow: 0 0 0 1px var(--rust) }

.lesson {
  display: flex;
  align-items: center;
  gap: 14px;
  padding: 6px 6px 6px 14px;
  border-radius: 12px;
  background: rgb(250 244 230 / 0.92);
  white-space: nowrap;
  pointer-events: auto;
}

.lesson button { border: 1px solid var(--rule); background: #fff }
.lesson p { margin: 0; font: 700 1rem var(--font-heading) }

@media (max-width: 680px) {
  .lesson { grid-column: 1 / -1; justify-content: space-between; margin-top: 6px; padding: 2px 2px 2px 10px }
}
