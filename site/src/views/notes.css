.notes { display: flex; flex-direction: column; align-items: start; gap: 6px; overflow-y: auto }

p { margin: 0; font-size: 0.88rem; line-height: 1.4 }
h2 { margin: 0; font: 700 1.3rem/1.15 var(--font-heading) }
h2.caught { color: var(--catch) }

.byline {
  color: var(--rust);
  font-size: 0.7rem;
  font-weight: 700;
  letter-spacing: 0.08em;
  text-transform: uppercase;
}

.advice {
  display: flex;
  align-items: center;
  align-self: stretch;
  gap: 10px;
  margin-top: 4px;
  padding: 9px 10px 9px 12px;
  border: 1.5px dashed var(--trial);
  border-radius: 10px;
  background: #fffdf7;
}

.advice p { flex: 1 }
.advice strong { display: block; color: var(--trial) }
.advice button { flex: none; min-width: 5.2rem; border: 0; background: var(--trial); color: #fff }
.advice button[aria-disabled="true"] { background: var(--paper-shade); color: var(--ink); opacity: 1 }

.afresh { display: flex; align-items: center; gap: 10px }
.afresh button { flex: none }
.afresh p { color: var(--faint-ink) }

/* This stays in sight where the notes are too long for their panel. */
.other-changes { position: sticky; bottom: 0; align-self: stretch; background: var(--paper); color: var(--trial) }

/* On a phone, its line is kept free, so that a dial doesn't jump while it's being turned. */
@media (max-width: 680px) {
  .notes:not(:has(.other-changes)) { margin-bottom: calc(0.88rem * 1.4 + 6px) }
}
