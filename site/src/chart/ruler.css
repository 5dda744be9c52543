.ruler {
  position: sticky;
  top: 0;
  z-index: 2;
  overflow: clip;
  background: var(--background);
  border-bottom: 1px solid var(--border);
}

.month, .day { position: absolute; white-space: nowrap }

.month {
  top: 0;
  line-height: 26px;
  font-size: 12px;
  font-weight: 600;
  border-left: 1px solid var(--border);
}

.month span { position: sticky; left: var(--names-width); padding-inline: min(6px, 4%) }

.day { bottom: 0; line-height: 22px; font-size: 9.5px; letter-spacing: -.04em; text-align: center }
.day.off { color: var(--muted-foreground); background: var(--day-off) }
.day.week { text-align: left; text-indent: 4px; font-size: 11px; border-left: 1px solid var(--border) }
