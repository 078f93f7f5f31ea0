@import "stet/look";

@palette { color: #b8431f; gray: warm }

:root {
  --font-heading: "Iowan Old Style", "Palatino Linotype", Palatino, Georgia, "Liberation Serif", serif;
  --radius: 10px;
  --paper: #faf4e6;
  --paper-shade: #f0e7d1;
  --rule: #ddd0b3;
  --ink: #2c2720;
  --faint-ink: #6b6151;
  --rust: #b8431f;
  --catch: #25703f;
  --trial: #1d6a93;
}

body { margin: 0 }

main {
  display: grid;
  grid-template:
    "stage controls" minmax(340px, 1fr)
    "coaching controls" auto / minmax(0, 1fr) 330px;
  height: 100dvh;
  background: var(--paper);
  color: var(--ink);
}

.coaching {
  grid-area: coaching;
  display: grid;
  grid-template-columns: 210px minmax(0, 1fr) minmax(220px, 29%);
  gap: 20px;
  height: 250px;
  padding: 12px 20px 6px 12px;
  border-top: 1px solid var(--rule);
}

/* On a tablet or a phone, the field stays at the top and everything else scrolls under it. */
@media (max-width: 1120px) {
  main {
    grid-template:
      "stage stage" max(48dvh, 290px)
      "notes controls" minmax(190px, auto)
      "plan controls" auto
      "replay controls" 1fr / minmax(0, 1fr) 330px;
    height: auto;
    min-height: 100dvh;
    padding-bottom: 76px;
  }

  html { scroll-padding-bottom: 76px }
  .coaching { display: contents }
  .notes { grid-area: notes; margin: 14px 20px 0 }
  .plan { grid-area: plan; justify-self: center; width: min(300px, 100% - 40px); padding-top: 14px }
  .replay { grid-area: replay; align-self: start; margin: 14px 20px 0 }
}

/* Only in a window this high does the field stay put, and cover what's scrolled under it. */
@media (max-width: 1120px) and (min-height: 600px) {
  html { scroll-padding-top: 50dvh }
}

@media (max-width: 680px) {
  main { grid-template: "stage" max(44dvh, 290px) "notes" minmax(215px, auto) "controls" auto "plan" auto "replay" auto / minmax(0, 1fr) }
}
