.missing {
  display: flex;
  flex-wrap: wrap;
  gap: 24px 36px;
  align-items: start;
  justify-content: center;
  min-height: 100%;
  padding: 20px;
  background: var(--desk);
  overflow-wrap: anywhere;
}

h2 { font-size: 1.4rem }
.wanted, .request { display: grid; flex: 1 1 24rem; gap: 14px; min-width: 0; max-width: 40rem }
.wanted > h2 { margin-top: 10px }

.original {
  display: grid;
  gap: 10px;
  padding: 14px 18px;
  border: 1.5px dashed var(--missing);
  border-radius: var(--radius);
  background: var(--missing-paper);
}

.loose-end, .request { border-radius: var(--radius); background: var(--card); box-shadow: var(--lift) }
.loose-end { padding: 14px 18px }
.request { padding: 22px 28px }
.draft { font: 1rem/1.45 var(--font-serif); white-space: pre-wrap }
