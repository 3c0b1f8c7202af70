.adding { width: min(44rem, 100vw - 1rem); max-width: none }
.drop { display: grid; gap: 12px }
h2 { font-size: 1.4rem }
textarea { height: 16rem; max-height: 40dvh; font: 0.85rem/1.4 var(--font-stamp); field-sizing: fixed }
.preview { max-height: 8rem; overflow: auto }
