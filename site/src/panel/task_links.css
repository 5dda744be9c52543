ul { display: grid; gap: 8px; margin: 0; padding: 0; list-style: none; outline: none }
ul:not(:has(li)) { display: none }

li {
  padding: 2px 2px 8px 8px;
  border: 1px solid var(--border);
  border-radius: 8px;
  background: var(--background);
}

.leader { display: flex; align-items: center; justify-content: space-between }
.leader .link { white-space: normal; text-align: left; overflow-wrap: anywhere }

.sentence { display: flex; flex-wrap: wrap; align-items: center; gap: 4px; font-size: 12px }
.sentence :is(input, select) { width: auto; height: 28px; min-height: 0; padding-block: 0; font-size: 12px }
.sentence select { padding-inline: 6px 24px }
.sentence input { width: 36px; padding-inline: 0; text-align: center }
