.controls {
  grid-area: controls;
  display: flex;
  flex-direction: column;
  gap: clamp(8px, 8dvh - 43px, 30px);
  padding: 16px 20px;
  border-left: 1px solid var(--rule);
  overflow-y: auto;
}

.aids { display: grid; grid-auto-columns: 1fr; grid-auto-flow: column; gap: 8px }
.aids > :global(button) { height: 32px; border: 1px solid var(--rule); background: #fffdf7; font-weight: 600 }

.dial { display: grid; grid-template-columns: 1fr auto; align-items: baseline }
.dial label { font: 700 1.1rem var(--font-heading) }
.dial input, .dial small { grid-column: 1 / -1 }
.dial input { width: 100%; height: 24px; margin: 0; accent-color: var(--rust) }
.dial small { color: var(--faint-ink); font-size: 0.75rem; line-height: 1.25 }
.reading { font-weight: 600; font-variant-numeric: tabular-nums }

.throw {
  flex: none;
  position: sticky;
  bottom: 0;
  height: 52px;
  font: 700 1.35rem var(--font-heading);
}

.throw[aria-disabled="true"] { opacity: 1; background: var(--rule); color: var(--faint-ink) }

@media (max-width: 1120px) {
  .controls { gap: 14px; border-left: 0 }
  .throw { position: fixed; inset: auto 20px 12px auto; z-index: 1; width: 290px; box-shadow: 0 10px 0 20px var(--paper) }
}

@media (max-width: 680px) {
  .throw { width: calc(100% - 40px) }
}
