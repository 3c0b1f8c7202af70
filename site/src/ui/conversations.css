.sidebar { display: flex; flex-direction: column; height: 100%; background: var(--sidebar) }
.sidebar footer { padding: 10px 12px; border-top: 1px solid var(--border) }
.sidebar footer button { width: 100%; height: auto; padding-block: 5px; white-space: normal }

.index { flex: 1; padding: 12px; overflow: auto }
.index input { width: 100% }
.index ul { display: grid; gap: 2px; margin: 10px 0 0; padding: 0; list-style: none }

.index button {
  display: grid;
  gap: 2px;
  justify-content: stretch;
  width: 100%;
  padding: 9px 8px;
  border-radius: var(--radius);
  text-align: start;
  overflow-wrap: anywhere;
  cursor: pointer;
}

.index button:hover { background: var(--secondary) }
.index button[aria-current] { background: var(--selected) }
.index small { font-size: 0.75rem; color: var(--muted-foreground) }
.missing { color: var(--missing); white-space: nowrap }
.altered { color: var(--altered); white-space: nowrap }

.premise {
  margin: 12px 8px 0;
  padding-top: 12px;
  border-top: 1px solid var(--border);
  font: italic 0.95rem/1.4 var(--font-serif);
  color: var(--muted-foreground);
}

.board { display: flex; flex-direction: column; height: 100%; background: var(--desk) }
.board header { display: flex; gap: 12px; align-items: baseline; padding: 14px 20px 6px }
.board h2 { flex: 1; font-size: 1.3rem; overflow-wrap: anywhere }
.board small { color: var(--muted-foreground) }
.scroller { display: flex; flex: 1; align-items: start; padding: 10px 18px 24px; overflow: auto }

@media (max-width: 899px) {
  .sidebar, .board { height: auto }
  .index ul { grid-auto-flow: column; grid-auto-columns: 13rem; overflow-x: auto }
  .scroller { flex: none; max-height: 45dvh; border-block: 1px solid var(--border) }
}
