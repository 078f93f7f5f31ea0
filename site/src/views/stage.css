.stage { grid-area: stage; position: relative; overflow: hidden; background: #9cc8e0 }

.panels { position: absolute; inset: 0 0 auto; padding: 14px 16px 0; pointer-events: none }

header { display: flex; justify-content: space-between; align-items: start; gap: 8px }

h1 { margin: 0; font: italic 700 1.9rem/1.1 var(--font-heading); color: #fff; text-shadow: 0 1px 10px rgb(20 40 70 / 0.5) }

.skip { position: absolute; right: 14px; bottom: 14px }

@media (max-width: 1120px) and (min-height: 600px) {
  /* The page's scroll padding is there to clear the field, so the field itself takes it back. */
  .stage { position: sticky; top: 0; z-index: 1; scroll-margin-top: -50dvh }
}

@media (max-width: 680px) {
  .panels { padding: 8px 8px 0 }
  header { display: grid; grid-template-columns: auto auto; align-items: center; gap: 0 }
  header > .heading { display: contents }
  h1 { font-size: 1.15rem; white-space: nowrap }
  .skip { right: 8px; bottom: 8px }
}
