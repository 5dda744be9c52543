/* Each lane is laid out by itself, which keeps a drag quick in a long plan. */
.lane { position: relative; height: var(--row-height); contain: layout size }
.lane.lifted { z-index: 1 }
.lane.chosen { background: var(--chosen) }

.original, .slack, .flag, .note { position: absolute }

.original { top: 29px; height: 4px; border-radius: 2px; background: var(--original) }
.original.milestone { top: 27px; height: 8px; min-width: 8px; margin-left: -4px; rotate: 45deg }

.slack {
  top: 11px;
  height: 12px;
  border-right: 2px solid var(--flexible);
  background: var(--hatching);
}

/* Its solid ground hides any line that runs behind it, and is low enough to clear a flag's head. */
.note {
  top: 10px;
  margin-left: 13px;
  padding-inline: 4px;
  border-radius: 4px;
  line-height: 15px;
  font-size: 11px;
  white-space: nowrap;
  z-index: 1;
  color: var(--flexible);
  background: var(--background);
  pointer-events: none;
}

.note.broken { color: var(--broken); font-weight: 600 }

/* These take two or three lines, to fit the room that the chart leaves after its last bar. */
.note.broken.settled { top: 16px; translate: 0 -50%; width: 122px; line-height: 11px; white-space: normal }
.tone-finished .note.broken.settled { line-height: 13px }

.flag {
  top: 0;
  z-index: 1;
  width: 11px;
  height: 30px;
  margin-left: -1px;
  background: var(--fixed);
  clip-path: var(--flag);
}

.flag.broken { background: var(--broken) }
