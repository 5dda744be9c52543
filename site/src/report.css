.report {
  display: grid;
  grid-template: auto minmax(0, max-content) / minmax(0, 1fr);
  align-content: start;
  gap: 12px;
  padding: 14px 22px;
  overflow: auto;
}

.in-pane { max-height: 100% }
.standing { color: var(--tone) }
button { color: inherit; text-align: left; text-decoration-color: var(--original) }
.crowded :global(:is(th, td):not(:first-child)) { padding-inline: 8px 4px }
