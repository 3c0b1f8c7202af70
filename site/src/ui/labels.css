/* A file's name can be far longer than a Bates number. */
.origin { max-width: 8.5rem }

/* The Reconstructed label looks like a rubber stamp. It has nothing to do with page stamps. */
.stamp {
  padding: 0 0.4em;
  border: 1.5px solid;
  border-radius: 3px;
  font: 700 0.66rem/1.45 var(--font-stamp);
  letter-spacing: 0.06em;
  text-transform: uppercase;
  white-space: nowrap;
  color: var(--missing);
}

.highlight {
  padding: 0 0.45em;
  border: 1px solid color-mix(in srgb, currentColor 35%, transparent);
  border-radius: 3px;
  font: 600 0.72rem/1.4 var(--font-sans);
  white-space: nowrap;
  color: var(--altered);
  background: var(--altered-paper);
}

.sources { display: inline-flex; flex-wrap: wrap; gap: 4px; max-width: 100% }
.sources button { height: auto; min-height: 24px; padding: 2px 7px; white-space: normal }

.set-aside { opacity: 0.5 }
