.boilerplate {
  display: grid;
  grid-template-columns: minmax(0, 48rem);
  gap: 16px;
  align-content: start;
  justify-content: center;
  min-height: 100%;
  padding: 20px;
  background: var(--desk);
  overflow-wrap: anywhere;
}

h2 { font-size: 1.4rem }

section {
  display: grid;
  grid-template-columns: minmax(0, 1fr);
  gap: 10px;
  padding: 16px 20px;
  border-radius: var(--radius);
  background: var(--card);
  box-shadow: var(--lift);
}

form { max-width: none; gap: 8px }

.offer { display: flex; flex-wrap: wrap; gap: 4px 16px; align-items: baseline; margin: 0; padding-block: 10px }
.offer + .offer { border-top: 1px solid var(--border) }
.what { flex: 1 1 14rem; min-width: 0 }
.what label { display: flex; gap: 10px; align-items: start; font-weight: 600 }
.what input { flex: none; margin: 2px 0 0 }
.what .phrase { font: 1rem/1.45 var(--font-serif) }
samp { display: block; margin-top: 4px }
.count { white-space: nowrap }
