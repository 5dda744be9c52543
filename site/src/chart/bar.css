.place { position: absolute; top: 7px; height: 20px }

.bar {
  position: absolute;
  inset: 0;
  display: grid;
  place-content: center;
  width: 100%;
  min-width: 3px;
  min-height: 0;
  padding: 0;
  border-radius: 5px;
  font-size: 11px;
  font-weight: 600;
  color: var(--on-bar);
  background: var(--tone);
}

.milestone .bar { inset: 2px -8px; width: 16px; border-radius: 3px; rotate: 45deg }

.done, .pause { position: absolute; inset-block: 0 }
.done { border-radius: 5px 0 0 5px; background: var(--finished) }
.pause { background: var(--paused) }

/* It has a ground of its own, since it may lie over either of those. */
.length { position: relative }
.done ~ .length { padding-inline: 3px; border-radius: 3px; line-height: 14px; background: var(--tone) }

.bar.movable { cursor: grab }
.chosen > .bar, .aimed > .bar { box-shadow: 0 0 0 1.5px var(--background), 0 0 0 3px var(--tone) }

.dragged { z-index: 2 }
.dragged > .bar { cursor: grabbing; box-shadow: 0 3px 10px #0005 }

.end-grip { position: absolute; inset: 0 -2px 0 auto; width: min(12px, 50%); cursor: ew-resize }

.end-grip::after {
  content: "";
  position: absolute;
  inset: 5px 5px 5px auto;
  width: 2px;
  border-radius: 1px;
  background: var(--on-bar);
}

.dot { position: absolute; top: 0; width: 18px; height: 20px; cursor: crosshair }
.dot-start { right: calc(100% + 2px) }
.dot-finish { left: calc(100% + 2px) }
.milestone .dot { margin-inline: 8px }

.dot::after {
  content: "";
  position: absolute;
  inset: 5px 4px;
  border: 2px solid var(--tone);
  border-radius: 50%;
  background: var(--background);
}

.dot:is(:hover, .aimed)::after { background: var(--tone); scale: 1.25 }

.dot, .end-grip { opacity: 0; touch-action: none }
.place:is(:hover, .chosen, .aimed) :is(.dot, .end-grip) { opacity: 1 }
.place:is(:hover, .chosen, .aimed) .dot { z-index: 2 } /* The lane's note mustn't hide it. */

/* A finger mustn't catch a handle that it can't see. */
@media (pointer: coarse) {
  .place:not(.chosen) :is(.dot, .end-grip) { pointer-events: none }
}

.dates {
  position: absolute;
  top: 28px;
  left: 0;
  padding: 2px 8px;
  border-radius: 5px;
  font-size: 12px;
  white-space: nowrap;
  color: var(--background);
  background: var(--foreground);
  pointer-events: none;
}
