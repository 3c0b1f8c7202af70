.queue { background: var(--sidebar) }
.tally { display: grid; gap: 8px; padding: 18px 20px 14px }
.tally progress { width: 100% }
h2 { font-size: 1.4rem; overflow-wrap: anywhere }

.entry { display: flex; gap: 10px; margin: 0; padding-inline: 20px; border-top: 1px solid var(--border) }
.entry:hover { background: var(--secondary) }
.entry.current { background: var(--selected) }
.entry input { flex: none; margin-top: 12px }

.entry button {
  display: grid;
  flex: 1;
  grid-template-columns: minmax(0, 1fr);
  gap: 0;
  padding-block: 10px;
  text-align: start;
  cursor: pointer;
}

.heading { display: flex; gap: 8px; align-items: baseline; justify-content: space-between }
.heading .bates { flex: none; max-width: 45% }
.entry small { color: var(--muted-foreground); overflow-wrap: anywhere }

.blotter { padding-inline: 20px; background: var(--desk) }

.paper {
  display: grid;
  grid-template-columns: minmax(0, 1fr);
  gap: 10px;
  max-width: 46rem;
  margin: 20px auto;
  padding: 24px 28px 0;
  border-radius: var(--radius);
  background: var(--card);
  box-shadow: var(--lift);
}

footer {
  padding-block: 12px;
  border-top: 1px solid var(--border);
  text-align: end;
  background: var(--card);
}

.finished { justify-items: center; padding-block: 4rem; text-align: center }
.finished > :global(svg) { width: 3rem; height: 3rem; color: var(--success) }

@media screen and (min-width: 900px) {
  .reading { display: grid; grid-template-columns: 28rem minmax(0, 1fr); height: 100% }
  .queue, .blotter { overflow: auto }
  footer { position: sticky; bottom: 0 }
  .queue { border-inline-end: 1px solid var(--border) }
}

@media screen and (max-width: 899px) {
  ol { max-height: 40dvh; overflow: auto }
  .blotter { padding: 1px 8px }
  .paper { padding-inline: 14px }
}
