ul { display: grid; gap: 14px; margin: 0; padding: 0; list-style: none }
li { display: grid; grid-template-columns: 32px minmax(0, 1fr); font-size: 13px }
b { color: var(--late) }
.reason { overflow-wrap: anywhere }
