.index { height: 100%; padding: 12px; overflow: auto; background: var(--sidebar) }
.index input { width: 100% }
.index ul { display: grid; gap: 2px; margin: 10px 0 0; padding: 0; list-style: none }

.index button {
  display: grid;
  gap: 2px;
  justify-content: stretch;
  width: 100%;
  padding: 9px 8px;
  border-radius: var(--radius);
  text-align: start;
  overflow-wrap: anywhere;
  cursor: pointer;
}

.index button:hover { background: var(--secondary) }
.index button[aria-current] { background: var(--selected) }
.index small { font-size: 0.75rem; color: var(--muted-foreground) }
.missing { color: var(--missing); white-space: nowrap }
.altered { color: var(--altered); white-space: nowrap }

.board { display: flex; flex-direction: column; height: 100%; background: var(--desk) }
.board h2 { margin: 0; padding: 14px 20px 6px; font-size: 1.3rem }
.scroller { display: flex; flex: 1; align-items: start; padding: 10px 18px 24px; overflow: auto }

@media (max-width: 899px) {
  .index, .board { height: auto }
  .index ul { grid-auto-flow: column; grid-auto-columns: 13rem; overflow-x: auto }
  .scroller { flex: none; max-height: 45dvh }
}
