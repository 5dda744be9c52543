.pair { display: grid; grid-template-columns: repeat(2, minmax(0, 1fr)); gap: 8px }
.pair :global(input) { width: 100%; min-width: 0 }
.pair button { grid-column: span 2; justify-self: stretch }
