.chart {
  display: grid;
  grid-template: 48px 1fr / var(--names-width) minmax(var(--lanes-width), 1fr);
  height: 100%;
  overflow: auto;
  isolation: isolate;
  scroll-padding: 56px 40px 8px calc(var(--names-width) + 20px);
}

.corner {
  position: sticky;
  top: 0;
  left: 0;
  z-index: 3;
  display: flex;
  align-items: end;
  justify-content: space-between;
  padding: 4px 12px 4px 20px;
  font-size: 12px;
  color: var(--muted-foreground);
  background: var(--background);
  border: solid var(--border);
  border-width: 0 1px 1px 0;
}

.lanes { position: relative; overflow: clip; isolation: isolate; user-select: none }

.hint {
  position: sticky;
  left: calc(var(--names-width) + 12px);
  width: fit-content;
  margin: 11px 12px 52px; /* The labels at the foot fit under it. */
  padding: 3px 10px;
  border-radius: 12px;
  font-size: 12px;
  color: var(--muted-foreground);
  background: var(--background);
  box-shadow: 0 0 0 1px var(--border);
}

@media (width < 860px) {
  .slip { display: none }
  .hint { max-width: calc(100vw - var(--names-width) - 24px) }
}
