@import "stet/look";

@palette { color: #27496d; gray: warm }

/* Red always means reconstructed, and amber always means altered. */
:root {
  --radius: 6px;
  --font-serif: "Iowan Old Style", Charter, Georgia, "Liberation Serif", serif;
  --font-heading: var(--font-serif);
  --font-stamp: ui-monospace, Menlo, Consolas, "Liberation Mono", monospace;
  --desk: light-dark(#f5f1e8, #171614);
  --missing: light-dark(#a82a1e, #ff9a8c);
  --missing-paper: light-dark(#fdf3f0, #2b1c19);
  --altered: light-dark(#7d5200, #f0c35a);
  --altered-paper: light-dark(#fdf1cc, #352b12);
  --lift: 0 1px 2px #0000001a, 0 4px 12px #0000000d;
}

h1, h2, h3, p, ul, ol, dl { margin: 0 }
h2 { font-family: var(--font-serif) }

.bare { padding: 0; list-style: none }

.eyebrow {
  font: 600 0.72rem var(--font-sans);
  letter-spacing: 0.08em;
  text-transform: uppercase;
  color: var(--muted-foreground);
}

.bates { font: 0.75rem var(--font-stamp); overflow-wrap: anywhere }
.one-line { overflow: hidden; text-overflow: ellipsis; white-space: nowrap }
