.names {
  position: sticky;
  left: 0;
  z-index: 1;
  background: var(--background);
  border-right: 1px solid var(--border);
}

.name { line-height: var(--row-height) }
