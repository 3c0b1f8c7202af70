.sheet, .layer { display: grid; grid-template-columns: minmax(0, 1fr); gap: 12px }
.layer { padding-block: 8px; overflow-wrap: anywhere; scroll-margin: 24px }
.layer.quoted { gap: 8px; padding-inline: 16px; border-inline-start: 3px solid var(--border) }

.layer.reconstructed {
  padding-block: 14px;
  border: 1.5px dashed var(--missing);
  border-radius: var(--radius);
  background: var(--missing-paper);
}

#sought { border-radius: var(--radius); outline: 2px solid var(--primary-text); outline-offset: 2px }

.to-map { font-size: 0.8rem }
.layer:has(.seen) { color: var(--muted-foreground) }
.seen { color: var(--success) }
.extra-field { font-size: 0.9rem }
pre { white-space: pre-wrap; overflow-wrap: anywhere }

.email-dialog { width: min(46rem, 100vw - 1rem); max-width: none }
.title { display: flex; align-items: center; justify-content: space-between }
.title h2 { overflow-wrap: anywhere }
.pages { max-height: 72dvh; padding: 6px; overflow: auto }
