.name-note { white-space: nowrap }
.name-note :global(svg) { margin-inline-end: 0.25em }
