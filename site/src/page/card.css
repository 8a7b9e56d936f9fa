.family {
  display: flex;
  flex-direction: column;
  gap: 0.55rem;
  width: 17.5rem;
  max-height: 100%;
  overflow: hidden auto;
  padding: 0 0.8rem 0.75rem;
  font-size: 0.8rem;
  line-height: 1.3;
}

/* In a short window the close-up gives way, though it always holds the close button. */
.family :global(canvas) { width: calc(100% + 1.6rem); max-width: none; height: 10.5rem; min-height: 2.6rem; margin: 0 -0.8rem; }
.close { position: absolute; top: 0.3rem; right: 0.3rem; background: #08131c99; }

h2 { margin: 0; font: 600 1.1rem/1.2 var(--font-heading); }
header p { margin: 0.15rem 0 0; min-height: 2.6em; color: #cfdbe0; }

.signs { display: grid; gap: 0.3rem; margin: 0; padding: 0; list-style: none; }
.signs li { display: grid; grid-template-columns: 1fr auto; gap: 0.15rem 0.5rem; margin: 0; }
.brief { display: none; gap: 0.3rem 0.6rem; margin: 0; padding: 0 0 2px; list-style: none; }
.brief li { display: grid; flex: auto; margin: 0; }
.brief .bar { margin-top: 0.15rem; }
.reading { color: #a9bcc4; font-variant-numeric: tabular-nums; }
.bar { position: relative; grid-column: 1 / -1; height: 4px; border-radius: 2px; background: #ffffff1c; }
.level { height: 100%; border-radius: 2px; background: #f6b854; transition: width 0.3s; }
.bad .level { background: #ff5a66; }
.tick { position: absolute; top: -2px; width: 2px; height: 8px; background: white; }

.father { display: grid; grid-template-columns: auto 1fr; gap: 0.1rem 0.6rem; margin: 0; }
.father dt { color: #a9bcc4; font-weight: 400; }
.father dd { margin: 0; }
.record { margin: 0; color: #cfdbe0; }

footer { display: flex; gap: 0.25rem; }
footer button { flex: auto; padding-inline: 0.15rem; font-size: 0.78rem; }
