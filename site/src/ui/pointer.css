.over-chart { display: contents; }

/* The browser is left no pinch to magnify the page with, except over the help. */
canvas, .over-chart > :global(:not(.help)) { touch-action: none; }
