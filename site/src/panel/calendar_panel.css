.status-date { display: grid; grid-template-columns: minmax(0, 1fr) auto auto; align-items: end; gap: 6px }
.status-date :global(input) { min-width: 0 }

.week { display: grid; grid-template-columns: repeat(7, 1fr); gap: 4px }

.week label {
  display: flex;
  flex-direction: column;
  align-items: center;
  gap: 4px;
  padding: 8px 0 4px;
  border-radius: 6px;
  font-size: 12px;
  background: var(--day-off);
}

.week label:has(:checked) { background: var(--chosen) }

form { display: grid; grid-template-columns: auto minmax(0, 1fr) auto; gap: 6px }
form input { min-width: 0 }
ul { outline: none }
