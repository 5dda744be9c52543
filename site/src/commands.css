.help { width: 680px; max-width: calc(100vw - 24px) }
.columns { --column-width: 240px }

h2 { outline: none }
h3 { margin-bottom: 6px; font-size: 14px }
ul { display: grid; gap: 8px; margin-block: 12px 18px; padding-left: 18px }
