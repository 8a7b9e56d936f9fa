@import "stet/look";

@palette { color: #f2a93b; gray: cool }

:root { --font-heading: "Iowan Old Style", Palatino, Georgia, serif; }

html, body { margin: 0; height: 100%; overflow: hidden; background: #07141c; }
#forest { position: absolute; inset: 0; width: 100%; height: 100%; touch-action: none; }

/* Each panel has a cell of its own, so none has to know how large the others are. */
main {
  position: fixed;
  inset: 0;
  display: grid;
  grid-template:
    "banner banner  banner" auto
    "card   toolbar zoom" minmax(0, 1fr)
    / minmax(17.5rem, 1fr) minmax(0, auto) minmax(6.5rem, 1fr);
  gap: 0.25rem;
  padding: 0.75rem;
}

@media (max-width: 820px), (max-height: 560px) { main { padding: 0.35rem 0.5rem 0.75rem; } }
@media (height < 360px) { main { padding-bottom: 0.35rem; } }

@media (max-height: 560px) {
  main {
    grid-template:
      "banner banner  banner" auto
      "card   card    card" minmax(0, 1fr)
      ".      toolbar zoom" auto
      / 1fr auto 1fr;
  }
}

/* A narrow window has no room beside the toolbar, so the zoom buttons move up. */
@media (max-width: 820px) {
  main { grid-template: "banner" auto "zoom" auto "card" minmax(0, 1fr) "toolbar" auto / 100%; }
}

@media (560px <= width <= 820px) and (max-height: 560px) {
  main {
    grid-template:
      "banner  banner" auto
      "card    zoom" minmax(0, 1fr)
      "toolbar toolbar" auto
      / minmax(0, 1fr) auto;
  }
}

.panel {
  position: relative;
  padding: 0.75rem 1rem;
  border: 1px solid #ffffff1f;
  border-radius: 14px;
  background: #08131cd9;
}

/* Nothing else says why there's no forest, so the message goes over the other panels. In a short
   window it keeps to the left, clear of the card's close button. */
[role="alert"].panel { position: absolute; z-index: 1; top: 40%; left: 50%; translate: -50%; background: #08131c; }
@media (min-width: 560px) and (max-height: 560px) { [role="alert"].panel { left: 1rem; translate: none; } }

#forest.tool-ripen, #forest.tool-strip, #forest.tool-sow { cursor: crosshair; }
#forest.tool-explore { cursor: grab; }

.toolbar { grid-area: toolbar; place-self: end center; display: flex; gap: 0.25rem; max-width: 100%; padding: 0.35rem; }
.toolbar > button { flex-shrink: 1; min-width: 32px; }
.toolbar [aria-pressed="true"] { color: #1c1204; background: #f6b854; }

.zoom { grid-area: zoom; place-self: end; }
.zoom > * { position: relative; inset: auto; }
@media (max-width: 820px) { .zoom { align-self: start; } }

/* The tools give up their icons where there's no room, and then their padding. On a touch screen
   they're larger, so that happens sooner. */
@media (max-width: 500px), (820px < width < 1080px), (pointer: coarse) and (width < 560px) {
  .toolbar .segmented svg { display: none; }
}

@media (width < 400px), (pointer: coarse) and (width < 460px),
  (pointer: coarse) and (820px < width < 880px) and (height > 560px) {
  .toolbar { gap: 0; padding: 0.25rem; }
  .toolbar .segmented button { padding-inline: 0.3rem; font-size: 0.8rem; }
}

/* The look enlarges buttons for a finger, but not a notice's, nor any if there's also a mouse. */
@media (any-pointer: coarse) { .toast button { min-width: 32px; min-height: 32px; } }
@media (any-pointer: coarse) and (pointer: fine) { button { min-width: 32px; min-height: 32px; } }

/* A notice goes over the sky, where it's in the way of no crown or button. */
.toasts { --toasts-inset: 0 0.5rem auto auto; }
@media (560px <= width <= 820px) and (height < 360px) { .zoom { margin-top: 1.75rem; } }
