p { font-size: 12.5px; line-height: 1.7; color: var(--muted-foreground) }

button {
  font: inherit;
  color: inherit;
  text-align: left;
  text-decoration-color: var(--original);
  white-space: normal;
  overflow-wrap: anywhere;
}

button:hover { color: var(--primary-text) }
