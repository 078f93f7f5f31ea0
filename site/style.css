@import "stet/look";

@palette { color: #b8431f; gray: warm }

:root {
  --font-heading: "Iowan Old Style", "Palatino Linotype", Palatino, Georgia, "Liberation Serif", serif;
  --radius: 10px;
  --paper: #faf4e6;
  --paper-shade: #f0e7d1;
  --rule: #ddd0b3;
  --ink: #2c2720;
  --faint-ink: #6b6151;
  --rust: #b8431f;
  --catch: #25703f;
  --trial: #1d6a93;
}

body { margin: 0 }

main {
  display: grid;
  grid-template:
    "stage controls" minmax(340px, 1fr)
    "notebook controls" auto / minmax(0, 1fr) 330px;
  height: 100dvh;
  background: var(--paper);
  color: var(--ink);
}

.notebook {
  grid-area: notebook;
  display: grid;
  grid-template-columns: 210px minmax(0, 1fr) minmax(220px, 29%);
  gap: 20px;
  height: 250px;
  padding: 12px 20px 6px 12px;
  border-top: 1px solid var(--rule);
}

@media (max-width: 860px) {
  main {
    grid-template: "stage" min(56dvh, 110vw) "controls" auto "notebook" auto / minmax(0, 1fr);
    height: auto;
  }
}
