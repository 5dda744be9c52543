aside { display: flex; flex-direction: column; height: 100%; background: var(--side) }
aside :global([role="tablist"]) { flex: none; padding: 4px 18px 0 }

.body {
  display: grid;
  grid-template-columns: minmax(0, 1fr);
  align-content: start;
  gap: 26px;
  flex: 1;
  margin: 0;
  padding: 18px;
  overflow: auto;
}

aside :global(h2) { font-size: 14px }
aside :global(section) { --gap: 10px }
aside :global(p.muted) { font-size: 13px }
