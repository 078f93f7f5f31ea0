div { position: absolute; inset: 0; cursor: crosshair; touch-action: pan-y }
canvas { display: block; width: 100%; height: 100% }
