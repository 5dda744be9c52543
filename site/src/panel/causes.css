ul {
  margin: 0;
  padding: 2px 12px;
  list-style: none;
  border: 1px solid var(--border);
  border-radius: 8px;
  background: var(--background);
}

li { display: flex; justify-content: space-between; gap: 12px; padding: 7px 0; font-size: 13px }
li.total { border-top: 1px solid var(--border); font-weight: 650 }
span { overflow-wrap: anywhere }

b { color: var(--late); font-variant-numeric: tabular-nums; white-space: nowrap }
b.saved { color: var(--finished) }

h3 { margin-block: 4px 2px; font-size: 12px; font-weight: 400; color: var(--muted-foreground) }
