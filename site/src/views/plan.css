.plan { margin: 0 }
svg { display: block; width: 100%; aspect-ratio: 1; border-radius: 10px; background: #e9ebcf }

polyline, line, circle { vector-effect: non-scaling-stroke; stroke-linecap: round; stroke-linejoin: round }
polyline, .distance { fill: none }

.distance { stroke: #d2d6b0 }
.home { fill: #fff; stroke: var(--faint-ink) }
.earlier { stroke: #a59e85; stroke-width: 1.25 }
.latest { stroke: var(--rust); stroke-width: 2 }
.latest-end { fill: var(--rust); stroke: #fff }
.trial { stroke: var(--trial); stroke-width: 1.5; stroke-dasharray: 3 4 }
.trial-end { fill: var(--trial) }
.aim { stroke: var(--ink); stroke-width: 1.5 }

.ring text { font-size: 2.9px; font-weight: 700; text-anchor: middle; dominant-baseline: central; fill: var(--ink) }
.scored circle { fill: var(--catch) }
.scored text { fill: #fff }
.chosen circle { stroke: var(--ink); stroke-width: 2.5 }
svg:has(.chosen) .ring:not(.chosen) { opacity: 0.4 }

figcaption {
  display: flex;
  justify-content: space-between;
  margin: 3px 4px 0;
  color: var(--faint-ink);
  font-size: 0.7rem;
}

.key { color: var(--trial) }
.key::before { content: ""; display: inline-block; width: 16px; margin-right: 4px; border-top: 1.5px dashed; vertical-align: middle }
