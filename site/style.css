@import "stet/look";
@import "./layouts.css";

@palette { color: #f2a93b; gray: cool }

:root { --font-heading: "Iowan Old Style", Palatino, Georgia, serif; }

html, body { margin: 0; height: 100%; overflow: hidden; background: #07141c; }
#forest { position: absolute; inset: 0; width: 100%; height: 100%; touch-action: none; }

.panel {
  position: relative;
  padding: 0.75rem 1rem;
  border: 1px solid #ffffff1f;
  border-radius: 14px;
  background: #08131cd9;
}

/* Nothing else says why there's no forest, so the message goes over the other panels. */
[role="alert"].panel { position: absolute; z-index: 1; top: 40%; left: 50%; translate: -50%; background: #08131c; }

/* The colors of the hollows, for the census and for Help's legend. */
.sealed { --tone: #ffbb55; }
.helping { --tone: #5ccbf2; }
.starving { --tone: #ff6b78; }

#forest.tool-ripen, #forest.tool-strip, #forest.tool-sow { cursor: crosshair; }
#forest.tool-explore { cursor: grab; }

.toolbar { display: flex; gap: 0.25rem; max-width: 100%; padding: 0.35rem; }
.toolbar > button { flex-shrink: 1; min-width: 32px; }
.toolbar [aria-pressed="true"] { color: #1c1204; background: #f6b854; }
