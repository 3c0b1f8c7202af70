.frame { display: flex; flex-direction: column; min-height: 100dvh }

.top {
  display: flex;
  flex-wrap: wrap;
  gap: 8px 12px;
  align-items: center;
  min-height: 50px;
  padding: 8px 20px;
  border-bottom: 1px solid var(--border);
}

.name {
  display: flex;
  gap: 8px;
  align-items: center;
  margin-inline-end: auto;
  font: 700 1.15rem var(--font-serif);
  text-decoration: none;
  color: inherit;
}

.name :global(svg) { color: var(--missing) }

.nothing-yet { flex: 1; place-content: center; border: 0; background: var(--desk) }

.workspace { display: flex; flex: 1; flex-direction: column; min-height: 0 }

.workspace > header {
  display: flex;
  flex-wrap: wrap;
  gap: 0 24px;
  align-items: end;
  justify-content: space-between;
  padding-inline: 20px;
  border-bottom: 1px solid var(--border);
}

.workspace > header :global([role="tablist"]) { max-width: 100%; border: 0; box-shadow: none }
hgroup { padding-block: 10px }
h1 { font-size: 1.3rem }
.findings { margin: 0 }
.screen { flex: 1; min-height: 0; margin: 0; padding: 0 }

@media (max-width: 560px) {
  .workspace > header :global([role="tablist"]) { flex-wrap: wrap; row-gap: 0 }
}

@media screen and (min-width: 900px) {
  .frame { height: 100dvh }
  .screen { overflow: auto }
}
