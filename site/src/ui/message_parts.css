.envelope { display: flex; gap: 10px; align-items: start }
.who { flex: 1; min-width: 0; overflow-wrap: anywhere }
.when, .senders, .recipients { font-size: 0.8rem; color: var(--muted-foreground) }
.marks { display: grid; gap: 2px; justify-items: end; max-width: 45%; text-align: end }
.label { display: contents }

.absence {
  padding: 10px 12px;
  border: 1.5px dashed;
  border-radius: var(--radius);
  line-height: 1.7;
  color: var(--missing);
  background: var(--missing-paper);
}

.survives { color: var(--missing) }
.body { font: 1.08rem/1.5 var(--font-serif); white-space: pre-wrap; overflow-wrap: anywhere }

.files { display: flex; flex-wrap: wrap; gap: 6px }

.files li {
  display: flex;
  gap: 6px;
  align-items: center;
  margin: 0;
  padding: 4px 10px;
  border-radius: var(--radius);
  background: var(--secondary);
  overflow-wrap: anywhere;
}

.redline { border: 1px solid var(--warning-mark); border-radius: var(--radius); overflow: hidden }
.redline > p { padding: 8px 12px; color: var(--altered); background: var(--altered-paper) }
.changes { padding: 4px 12px; font: 1rem/1.55 var(--font-serif) }
