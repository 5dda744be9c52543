.names {
  position: sticky;
  left: 0;
  z-index: 1;
  background: var(--background);
  border-right: 1px solid var(--border);
}

/* The sortable list's rows have to line up with the chart's lanes. */
.names :global(ul) { gap: 0; min-height: 0; margin: 0; padding: 0 }

.names :global(li) {
  gap: 0;
  height: var(--row-height);
  min-height: 0;
  padding: 0 10px 0 0;
  border: 0;
  border-radius: 0;
  background: var(--background);
}

.names :global(li:has([aria-current="true"])) { background: var(--chosen) }
.names :global(li > button) {
  width: 22px;
  min-width: 0;
  padding: 11px 6px;
  background-clip: content-box;
  background-origin: content-box;
  opacity: .35;
}

.names :global(li:is(:hover, :focus-within) > button) { opacity: 1 }

.entry { display: flex; flex: 1; align-items: center; gap: 8px; height: var(--row-height); contain: layout size }

.title { flex: 1; min-width: 0 }

.name {
  display: block;
  width: 100%;
  line-height: 30px;
  overflow: hidden;
  text-align: left;
  text-overflow: ellipsis;
  white-space: nowrap;
}

/* The name's button reaches under its mark, so that it's as easy to hit. */
.name:has(+ .mark) { min-height: 0; max-height: none; margin-bottom: -13px; padding-bottom: 13px; line-height: 19px; white-space: nowrap }

.mark {
  position: relative;
  display: block;
  line-height: 13px;
  font-size: 11px;
  white-space: nowrap;
  color: var(--status);
  pointer-events: none;
}

.mark.late { color: var(--late) }

.slip { font-size: 12px; font-weight: 600; color: var(--finished) }
.slip.late { color: var(--late) }

form { display: grid; grid-template-columns: 1fr 40px auto; gap: 4px; padding: 8px 10px 24px 22px }
form input { width: 100%; min-width: 0; height: 30px; min-height: 0; padding: 0 8px }
form input + input { padding: 0; text-align: center }
form button { width: 30px; height: 30px }

@media (width < 860px) {
  .names :global(li) { padding-right: 2px }
  .name { max-height: 28px; min-height: 0; font-size: 12px; line-height: 14px; white-space: normal }
  .mark { font-size: 9.5px }
  .slip { display: none }

  form { grid-template-columns: 1fr auto; padding-left: 10px }
  form input:first-child { grid-column: span 2 }
}
