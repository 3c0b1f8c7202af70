.welcome {
  display: flex;
  flex: 1;
  flex-wrap: wrap;
  gap: 3rem 5rem;
  place-content: safe center;
  align-items: center;
  padding: 2.5rem 1.5rem;
  overflow: auto;
  background: var(--desk);
}

.pitch { display: grid; gap: 1.25rem; max-width: 32rem }
h1 { font-size: clamp(2.3rem, 5vw, 3.7rem); font-weight: 600; line-height: 1.05 }
h1 em { display: block; color: var(--missing) }
.lead { font-size: 1.1rem; line-height: 1.55 }
button { height: 2.75rem; padding-inline: 1.2rem; font-size: 1rem }
button:not(.primary) { border: 1px solid var(--input) }

figure { width: 25rem; max-width: 100%; margin: 0 }

.sheet {
  display: grid;
  gap: 0.7rem;
  padding: 1.3rem 1.5rem;
  border-radius: var(--radius);
  background: var(--card);
  box-shadow: var(--lift);
  rotate: -1.5deg;
}

.sheet header { display: flex; align-items: center; justify-content: space-between }
.sheet p { font: 1.2rem/1.35 var(--font-serif) }
.sheet small { color: var(--missing) }
.sheet blockquote { margin: 0; border-inline-start: 2px solid var(--missing); font: 1rem/1.4 var(--font-serif) }

.sheet.reconstructed {
  border: 2px dashed var(--missing);
  background: var(--missing-paper);
  box-shadow: none;
  rotate: 1.5deg;
}

.trace {
  margin-inline-start: 1.6rem;
  padding: 1.5rem 0.9rem;
  border-inline-start: 2px dashed;
  color: var(--missing);
}
