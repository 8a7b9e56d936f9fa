.banner {
  display: flex;
  gap: 0.25rem;
  justify-content: space-between;
  align-items: start;
  pointer-events: none;
}

/* The space between the two is forest, but a touch that begins on either does nothing. */
.banner > * { pointer-events: auto; touch-action: none; -webkit-user-select: none; user-select: none; }

.title { flex: none; padding: 0.3rem 0.8rem; color: #fff3e0; }
h1 { margin: 0; font: 500 2rem/1.1 var(--font-heading); letter-spacing: 0.01em; }
.title p { margin: 0.25rem 0 0; font-size: 0.9rem; }

/* It hangs below the banner, so that the card has all the room that's under the title. */
.census {
  display: grid;
  grid-template-columns: auto 9.5rem;
  gap: 0.3rem 0.8rem;
  margin-bottom: -3rem;
  padding: 0.55rem 0.8rem;
  font-size: 0.8rem;
  font-variant-numeric: tabular-nums;
}

ul { margin: 0; padding: 0; list-style: none; }
li { margin: 0; line-height: 1.45; }
b { display: inline-block; min-width: 3ch; text-align: right; color: var(--tone); }
svg { width: 100%; height: 3.4rem; overflow: visible; }
polyline { fill: none; stroke: var(--tone); stroke-width: 1.5; vector-effect: non-scaling-stroke; }
.census p { grid-column: 1 / -1; margin: 0; font-size: 0.74rem; color: #b9c8ce; }
