p { font-size: 13px; line-height: 1.7; color: var(--muted-foreground) }
button { font: inherit; white-space: normal; text-align: left; overflow-wrap: anywhere }
