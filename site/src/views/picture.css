div { position: absolute; inset: 0; cursor: crosshair; touch-action: pan-y pinch-zoom }
canvas { display: block; width: 100%; height: 100% }
