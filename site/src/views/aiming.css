div { position: absolute; inset: 0; cursor: crosshair; touch-action: pan-y pinch-zoom }
