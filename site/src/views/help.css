.extras { display: flex; justify-content: space-between; margin: auto -8px 0 }
.extras button { color: var(--faint-ink) }

.guide { width: min(560px, 94vw); max-width: none; background: var(--paper); font-size: 0.92rem }

h2 { margin: 0; font: 700 1.5rem var(--font-heading); outline: none }
h3 { margin: 16px 0 4px; font: 700 1.1rem var(--font-heading) }
p, ul { margin: 8px 0 0; color: var(--ink) }
