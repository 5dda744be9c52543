.summary { display: flex; flex-wrap: wrap; margin: 0; border-bottom: 1px solid var(--border) }

/* They're equally wide, unless a figure needs more room. A long task name gets none. */
.summary > div { flex: 1; min-width: max-content; padding: 12px 8px 12px 22px }
.detail { contain: inline-size }

dt, .detail { font-size: 12px; color: var(--muted-foreground) }
dd { margin: 0; overflow: hidden; text-overflow: ellipsis; white-space: nowrap }
.detail:has(button) { display: flex; gap: 4px }

.detail button {
  display: block;
  flex: 0 1 auto;
  min-width: 0;
  overflow: hidden;
  font: inherit;
  color: inherit;
  text-overflow: ellipsis;
  white-space: nowrap;
}

.figure { font-size: 20px; font-weight: 650; letter-spacing: -.01em }
.late .figure { color: var(--late) }
.broken { background: color-mix(in srgb, var(--broken) 9%, transparent) }
.broken dd { color: var(--broken) }

#status-date {
  display: flex;
  flex-basis: 100%;
  align-items: baseline;
  gap: 8px;
  padding-block: 3px;
  background: color-mix(in srgb, var(--status) 9%, transparent);
}

#status-date dd { overflow: visible }
#status-date button { font-size: 13px; font-weight: 600; color: var(--status) }

@media (width < 1280px) {
  .figure { font-size: 16px }
}

@media (width < 1080px) {
  .summary { padding-block: 4px }
  .summary > div { flex-basis: 40%; padding: 3px 4px 3px 20px }
  .figure { font-size: 15px }
  .summary dd.detail { display: none }
}
