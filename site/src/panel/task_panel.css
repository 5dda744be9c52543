.title { display: flex; gap: 4px }
.title input { flex: 1; min-width: 0; font-weight: 600 }

.verdict {
  display: grid;
  gap: 2px;
  padding: 10px 12px;
  border-radius: 8px;
  font-size: 13px;
  background: color-mix(in srgb, var(--tone) 10%, var(--background));
}

.verdict.broken { --tone: var(--broken) }
.verdict strong { color: color-mix(in srgb, var(--tone) 80%, var(--foreground)) }

.pair { display: grid; grid-template-columns: repeat(2, minmax(0, 1fr)); gap: 8px }
.pair :global(:is(input, select)) { width: 100%; min-width: 0 }

.held { font-size: 13px; color: var(--muted-foreground) }
