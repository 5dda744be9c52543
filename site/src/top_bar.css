header {
  display: flex;
  align-items: center;
  gap: 4px;
  padding: 8px 12px 8px 20px;
  border-bottom: 1px solid var(--border);
}

h1 { display: flex; flex: none; margin: 0 }

input { flex: 1; min-width: 0; font-size: 17px; font-weight: 650; text-overflow: ellipsis }
input:not(:hover, :focus) { border-color: transparent; background: none; box-shadow: none }

.segmented { margin-inline: 8px }

@media (width < 600px) {
  header { flex-wrap: wrap; gap: 0; padding: 4px 8px 6px 16px }
  input { flex-basis: 80% }
  .segmented { margin-inline: 0 auto }
}
