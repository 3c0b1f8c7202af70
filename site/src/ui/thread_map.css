.map { position: relative; flex: none; margin-inline: auto }
.map > svg, .spot { position: absolute }

path { fill: none; stroke: var(--input); stroke-width: 1.5 }
path.forward { stroke-dasharray: 5 4 }
path.on-trail { stroke: var(--primary-text); stroke-width: 2.5 }

.arrival {
  position: absolute;
  inset: auto 0 100% 22px;
  display: flex;
  gap: 8px;
  align-items: center;
  height: 44px;
  font-size: 11.5px;
  line-height: 1.25;
}

.arrival > div { min-width: 0; font-weight: 600 }
.joined { color: var(--success) }

.message-card {
  display: flex;
  flex-direction: column;
  align-items: stretch;
  justify-content: space-between;
  gap: 0;
  width: 100%;
  height: 100%;
  padding: 7px 9px;
  border: 1px solid var(--border);
  border-radius: var(--radius);
  font-size: 12.5px;
  text-align: start;
  background: var(--card);
  box-shadow: var(--lift);
  scroll-margin: 48px 24px;
  cursor: pointer;
}

.message-card:hover { border-color: var(--primary-text) }

.message-card.reconstructed {
  border: 1.5px dashed var(--missing);
  background: var(--missing-paper);
  box-shadow: none;
}

.message-card[aria-current] { box-shadow: 0 0 0 2px var(--desk), 0 0 0 4px var(--primary-text) }

.line { display: flex; gap: 5px; align-items: center }
.day, .clip { margin-inline-start: auto; white-space: nowrap; color: var(--muted-foreground) }
.clip { display: flex; padding: 2px; border-radius: 50% }
.clip.shared { color: var(--primary-foreground); background: var(--primary) }

.opening {
  display: -webkit-box;
  -webkit-box-orient: vertical;
  -webkit-line-clamp: 2;
  height: 34px;
  overflow: hidden;
  font: 13.5px/17px var(--font-serif);
  white-space: normal;
}
