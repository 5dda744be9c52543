footer {
  display: flex;
  align-items: center;
  padding: 4px 10px 4px 22px;
  border-top: 1px solid var(--border);
}

ul {
  display: flex;
  flex: 1;
  gap: 0 18px;
  margin: 0 8px 0 0;
  padding: 0;
  overflow-x: auto;
  scrollbar-width: none;
  font-size: 12px;
  color: var(--muted-foreground);
}

li { display: flex; align-items: center; gap: 6px; white-space: nowrap }

i { width: 18px; height: 10px; border-radius: 3px; background: var(--tone) }
.spare { border-radius: 0; border-right: 2px solid var(--flexible); background: var(--hatching) }
.so-far { background: linear-gradient(90deg, var(--finished) 60%, var(--flexible) 60%) }
.paused { border-radius: 0; background: var(--paused) }
.planned { height: 4px; background: var(--original) }
.fixed { width: 10px; height: 15px; border-radius: 0; background: var(--fixed); clip-path: var(--flag) }

@media (width >= 600px) {
  ul { flex-wrap: wrap }
}
