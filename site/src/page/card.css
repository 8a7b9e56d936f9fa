.family {
  bottom: 0.75rem;
  left: 0.75rem;
  display: grid;
  gap: 0.55rem;
  width: 17.5rem;
  max-height: calc(100% - 1.5rem);
  overflow: hidden auto;
  padding: 0 0.8rem 0.75rem;
  font-size: 0.8rem;
  line-height: 1.3;
}

/* In a short window the close-up gives way, so that the card stays below the title. */
.family :global(canvas) { width: calc(100% + 1.6rem); max-width: none; height: min(10.5rem, 100vh - var(--rest, 28rem)); margin: 0 -0.8rem; }
.family:has(.record) { --rest: 30.7rem; }
.close { position: absolute; top: 0.3rem; right: 0.3rem; background: #08131c99; }

h2 { margin: 0; font: 600 1.1rem/1.2 var(--font-heading); }
header p { margin: 0.15rem 0 0; min-height: 2.6em; color: #cfdbe0; }

.signs { display: grid; gap: 0.3rem; margin: 0; padding: 0; list-style: none; }
.signs li { display: grid; grid-template-columns: 1fr auto; gap: 0.15rem 0.5rem; margin: 0; }
.brief { display: none; gap: 0.3rem 0.6rem; margin: 0; padding: 0 0 2px; list-style: none; }
.brief li { display: grid; flex: auto; margin: 0; }
.brief .bar { margin-top: 0.15rem; }
.reading { color: #a9bcc4; font-variant-numeric: tabular-nums; }
.bar { position: relative; grid-column: 1 / -1; height: 4px; border-radius: 2px; background: #ffffff1c; }
.level { height: 100%; border-radius: 2px; background: #f6b854; transition: width 0.3s; }
.bad .level { background: #ff5a66; }
.tick { position: absolute; top: -2px; width: 2px; height: 8px; background: white; }

.father { display: grid; grid-template-columns: auto 1fr; gap: 0.1rem 0.6rem; margin: 0; }
.father dt { color: #a9bcc4; font-weight: 400; }
.father dd { margin: 0; }
.record { margin: 0; color: #cfdbe0; }

footer { display: flex; gap: 0.25rem; }
footer button { flex: auto; padding-inline: 0.15rem; font-size: 0.78rem; }

/* On a small screen the card is a strip above the toolbar, with the close-up beside the words. */
@media (max-width: 820px), (max-height: 560px) {
  .family {
    bottom: 4.3rem;
    left: 0.5rem;
    grid-template-columns: 7.5rem 1fr;
    gap: 0.3rem 0.6rem;
    width: min(26rem, 100% - 1rem);
    max-height: calc(100% - 12.5rem);
    padding: 0.5rem;
    font-size: 0.72rem;
  }

  .family :global(canvas) { grid-row: 1 / 3; width: 100%; height: 7rem; margin: 0; border-radius: 8px; }
  h2 { font-size: 0.95rem; }
  .signs, .record { display: none; }
  .brief:has(li) { display: flex; grid-area: 3 / 1 / 4 / 3; }
  footer { grid-column: 1 / -1; }
}

/* The zoom buttons sit lower in a narrow window, and the card stays below them. */
@media (max-width: 440px) { .family { max-height: calc(100% - 13.4rem); } }
@media (width < 360px) { .family { max-height: calc(100% - 14.4rem); } }

/* A sideways phone has no height to spare, so the bars go beside the words. The card stops short of
   the zoom buttons. */
@media (min-width: 560px) and (max-height: 560px) {
  .family {
    grid-template-columns: minmax(0, 7.5rem) minmax(14rem, 1fr);
    width: min(36rem, 100% - 8rem);
    max-height: none;
  }

  .brief:has(li) { grid-area: 1 / 3 / 4; flex-direction: column; align-self: end; width: 6.4rem; }
}
