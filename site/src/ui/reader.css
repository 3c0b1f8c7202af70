.holder { height: 100%; outline: none; background: var(--card) }

.reader {
  display: grid;
  grid-template-columns: minmax(0, 1fr);
  grid-auto-rows: max-content;
  gap: 14px;
  height: 100%;
  padding: 20px;
  overflow: auto;
}

h2 { font-size: 1.25rem; overflow-wrap: anywhere }

.note { display: flex; gap: 8px; align-items: center; font-weight: 600 }

.links, .appearances { display: grid; gap: 6px; padding-top: 14px; border-top: 1px solid var(--border) }

.links button {
  display: flex;
  gap: 8px;
  align-items: center;
  min-width: 0;
  padding: 7px 10px;
  border: 1px solid var(--border);
  border-radius: var(--radius);
  text-align: start;
  cursor: pointer;
}

.links button:hover { background: var(--selected) }
.links button > span:first-child { display: grid; flex: 1; overflow-wrap: anywhere }
.links small { color: var(--muted-foreground) }
