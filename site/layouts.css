/* Where the panels go in each window. Every media query of the page is in this file.

   Layout         Where it begins, in pixels              What changes
   Roomy          any window                              The card, toolbar and zoom share a row.
   Snug           under 600 high                          The card's rows close up.
   Compact        up to 820 wide, or up to 560 high       The card is a strip, with three bars.
   Small banner   up to 820 wide, or up to 500 high       The census is one line, under the title.
   Narrow         up to 820 wide                          The panels stack, with zoom at the top.
   Sideways       from 560 wide, and up to 560 high       The card's bars go beside its words.
     and narrow   also up to 820 wide                     Zoom goes beside the card.
     and flat     also under 360 high                     The census goes beside the title.
   Flat           under 360 high                          The margin below the toolbar shrinks.

   A window has every layout that it matches, and a later one overrides an earlier. The toolbar
   and the buttons of a touch screen have their own steps, at the end.

   The other style sheets give each panel's roomy look, and are read after this one. A selector
   that overrides them begins with `main`, which makes it outweigh theirs. */

/* ## Roomy */

/* Each panel has a cell of its own, so none has to know how large the others are. */
main {
  position: fixed;
  inset: 0;
  display: grid;
  grid-template:
    "banner banner  banner" auto
    "card   toolbar zoom" minmax(0, 1fr)
    / minmax(17.5rem, 1fr) minmax(0, auto) minmax(6.5rem, 1fr);
  gap: 0.25rem;
  padding: 0.75rem;
}

.banner { grid-area: banner; }
.family { grid-area: card; place-self: end start; }
.toolbar { grid-area: toolbar; place-self: end center; }
.zoom { grid-area: zoom; place-self: end; }
.zoom > * { position: relative; inset: auto; }

/* A notice goes over the sky, where it's in the way of no crown or button. */
.toasts { --toasts-inset: 0 0.5rem auto auto; }

/* ## Snug */

/* This begins before Compact, while the card is still whole but short of room under the title. What
   its rows save goes to the close-up. */
@media (height < 600px) {
  main .family { gap: 0.3rem; }
}

/* ## Compact */

/* The full card fits neither beside the toolbar nor under the title, so it's a strip above the
   toolbar, with the close-up beside the words. */
@media (width <= 820px), (height <= 560px) {
  main { padding: 0.35rem 0.5rem 0.75rem; }

  main .family {
    display: grid;
    grid-template:
      "close-up header close"
      "close-up father father"
      "bars     bars   bars"
      "footer   footer footer"
      / min(7.5rem, 31vw) 1fr auto;
    gap: 0 0.6rem;
    width: min(26rem, 100%);
    padding: 0.5rem;
    font-size: 0.72rem;
  }

  main .family canvas { grid-area: close-up; width: 100%; height: 7rem; margin: 0; border-radius: 8px; }
  main .family .close { position: static; grid-area: close; place-self: start end; margin: -0.2rem -0.2rem 0 -0.4rem; }
  main .family header { grid-area: header; }
  main .family h2 { font-size: 0.95rem; }
  main .signs, main .record { display: none; }
  main .brief:has(li) { display: flex; grid-area: bars; }
  main .father { grid-area: father; }
  main .family footer { grid-area: footer; }
  main .father, main .brief, main .family footer { margin-top: 0.3rem; }
}

/* ## Small banner */

/* This begins lower than Compact, since a card that's a strip leaves room for the full census. */
@media (width <= 820px), (height <= 500px) {
  /* The hint may take two lines, so the census follows the title down. */
  main .banner { flex-direction: column; }
  main .title { padding: 0.2rem 0.5rem; }
  main .title h1 { font-size: 1.4rem; }
  main .title p { font-size: 0.75rem; }
  main .census { display: block; margin: 0; padding: 0.2rem 0.6rem; font-size: 0.7rem; }
  main .census ul { display: flex; gap: 0.6rem; }
  main .census svg, main .census p { display: none; }
}

/* ## Narrow */

/* There's no room beside the toolbar, so the zoom buttons move up. */
@media (width <= 820px) {
  main { grid-template: "banner" auto "zoom" auto "card" minmax(0, 1fr) "toolbar" auto / 100%; }
  .zoom { align-self: start; }
}

/* ## Sideways */

/* A phone on its side has no height to spare, so the bars go beside the words. */
@media (width >= 560px) and (height <= 560px) {
  main {
    grid-template:
      "banner banner  banner" auto
      "card   card    card" minmax(0, 1fr)
      ".      toolbar zoom" auto
      / 1fr auto 1fr;
  }

  main .family {
    grid-template:
      "close-up header close" auto
      "close-up header bars" auto
      "close-up father bars" 1fr
      "footer   footer bars" auto
      / minmax(0, 7.5rem) minmax(14rem, 1fr) auto;
    width: min(36rem, 100%);
  }

  main .brief:has(li) { flex-direction: column; align-self: end; min-width: 6.4rem; margin: 0; white-space: nowrap; }

  /* The message about WebGPU keeps to the left, clear of the card's close button. */
  main [role="alert"].panel { left: 1rem; translate: none; }

  /* And narrow. The zoom buttons can't have a row of their own, or share the toolbar's. */
  @media (width <= 820px) {
    main {
      grid-template:
        "banner  banner" auto
        "card    zoom" minmax(0, 1fr)
        "toolbar toolbar" auto
        / minmax(0, 1fr) auto;
    }
  }

  /* And flat. The card needs the room that the census would take under the title. */
  @media (height < 360px) {
    main .banner { flex-direction: row; }
    main .census ul { display: block; }
    main .census li { line-height: 1.35; }
  }

  /* And both. The zoom buttons hang from the banner, which has lost the census's row of 1.75rem.
     They get that back, or they would rise under a notice. */
  @media (width <= 820px) and (height < 360px) {
    .zoom { margin-top: 1.75rem; }
  }
}

/* ## Flat */

@media (height < 360px) {
  main { padding-bottom: 0.35rem; }
}

/* ## The toolbar */

/* The tools give up their icons where there's no room, and then their padding. That's on a phone,
   and again just past Narrow, where the toolbar has to share its row. On a touch screen they're
   larger, so it happens sooner. */
@media (width <= 500px), (820px < width < 1080px), (pointer: coarse) and (width < 560px) {
  .toolbar .segmented svg { display: none; }
}

@media (width < 400px), (pointer: coarse) and (width < 460px),
  (pointer: coarse) and (820px < width < 880px) and (height > 560px) {
  main .toolbar { gap: 0; padding: 0.25rem; }
  .toolbar .segmented button { padding-inline: 0.3rem; font-size: 0.8rem; }
}

/* ## A touch screen */

/* The look enlarges buttons for a finger, but not a notice's, nor any if there's also a mouse. */
@media (any-pointer: coarse) { .toast button { min-width: 32px; min-height: 32px; } }
@media (any-pointer: coarse) and (pointer: fine) { button { min-width: 32px; min-height: 32px; } }
