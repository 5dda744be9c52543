ul { display: grid; gap: 14px; margin: 0; padding: 0; list-style: none }
li { display: grid; grid-template-columns: 32px minmax(0, 1fr); font-size: 13px }
b { color: var(--late) }
.reason { font-weight: 500; overflow-wrap: anywhere }
.reason.saved { color: var(--finished) }
li :global(p) { margin: 0 }
