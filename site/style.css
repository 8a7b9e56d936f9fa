@import "stet/look";

@palette { color: #f2a93b; gray: cool }

:root { --font-heading: "Iowan Old Style", Palatino, Georgia, serif; }

html, body { margin: 0; height: 100%; overflow: hidden; background: #07141c; }
main { position: fixed; inset: 0; }
#forest { position: absolute; inset: 0; width: 100%; height: 100%; touch-action: none; }

.panel {
  position: absolute;
  padding: 0.75rem 1rem;
  border: 1px solid #ffffff1f;
  border-radius: 14px;
  background: #08131cd9;
}

[role="alert"].panel { top: 40%; left: 50%; translate: -50%; }

#forest.tool-ripen, #forest.tool-strip, #forest.tool-sow { cursor: crosshair; }
#forest.tool-explore { cursor: grab; }

.toolbar { bottom: 0.75rem; left: 50%; translate: -50%; display: flex; gap: 0.25rem; padding: 0.35rem; }
/* The tall card reaches the bottom of the window, so the toolbar keeps to the right of it. */
@media (width > 820px) and (height > 560px) { .toolbar { left: max(50%, 30.5rem); } }
.toolbar [aria-pressed="true"] { color: #1c1204; background: #f6b854; }

/* A narrow window has no room beside the toolbar, so the zoom buttons' corner moves up. */
.zoom { position: absolute; right: 0.25rem; bottom: 0.5rem; }
@media (max-width: 820px) { .zoom { bottom: auto; top: 8.6rem; } }
/* Sow's hint takes two lines in a narrow window, and so does the census in the narrowest. */
@media (max-width: 440px) { .zoom { top: 9.4rem; } }
@media (width < 360px) { .zoom { top: 10.4rem; } }

/* The tools give up their icons where there's no room, and then their padding. */
@media (max-width: 500px), (820px < width < 1080px) { .toolbar .segmented svg { display: none; } }
@media (width < 400px) {
  .toolbar { gap: 0; padding: 0.25rem; }
  .toolbar .segmented button { padding-inline: 0.35rem; font-size: 0.8rem; }
}

/* A notice goes over the sky, where it's in the way of no crown or button. */
.toasts { --toasts-inset: 0 0.5rem auto auto; }
