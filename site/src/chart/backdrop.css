.days-off, .holiday, .slipped, .line { position: absolute; top: 0; bottom: 0; pointer-events: none }

.days-off { background: var(--day-off) }

.holiday {
  display: flex;
  align-items: center;
  padding-top: 8px;
  writing-mode: vertical-rl;
  white-space: nowrap;
  font-size: 10px;
  color: var(--muted-foreground);
  background: var(--day-off);
}

.slipped {
  background: color-mix(in srgb, var(--critical) 7%, transparent);
  border-left: 1px dashed var(--original);
}

.line { display: flex; align-items: end; border-left: 1px solid var(--tone) }
.line.finish { --tone: var(--critical) }
.line.today { --tone: var(--muted-foreground); border-left-style: dashed }
.line.status-date { --tone: var(--status); border-left-width: 2px; margin-left: -1px }

/* The lines run behind the bars, but their labels are in front of all that's in the lanes. */
.line span {
  position: sticky;
  bottom: 0;
  z-index: 3;
  padding: 0 6px;
  border-radius: 0 4px 0 0;
  font-size: 10px;
  font-weight: 600;
  color: var(--on-bar);
  background: var(--tone);
}

/* It's often beside the line for today or the finish, so its label sits above theirs. */
.line.status-date span { bottom: 17px; margin-bottom: 17px; border-radius: 0 4px 4px 0; white-space: nowrap }

/* When today is too near the finish for both labels, its own goes to the top. */
.line.raised span { bottom: 34px; margin-bottom: 34px; border-radius: 0 4px 4px 0 }
