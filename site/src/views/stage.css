.stage { grid-area: stage; position: relative; overflow: hidden; background: #9cc8e0 }

header {
  position: absolute;
  inset: 14px 16px auto;
  display: flex;
  justify-content: space-between;
  align-items: start;
  gap: 8px;
  pointer-events: none;
}

h1 { margin: 0; font: italic 700 1.9rem/1.1 var(--font-heading); color: #fff; text-shadow: 0 1px 10px rgb(20 40 70 / 0.5) }

.skip { position: absolute; right: 14px; bottom: 14px }
