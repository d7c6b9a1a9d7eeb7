/* Every rule that goes by the window's size is here. The views' own style sheets are for a desktop.

   Layout     Window, in pixels                   What it does
   desktop    any other                           has the desk beside the lot
   stacked    up to 980 wide                      puts the desk below the lot
   narrow     up to 600 wide                      puts the clock on the title's line
   phone      narrow or sideways                  shrinks the program, and enlarges the cars' labels
   sideways   wider than high, up to 980 by 500   has a smaller desk beside the lot again
   cropped    narrow, or up to 720 by 500         leaves out the street, and shows its sign

   A window may have several of these, and then the later one wins.

   These have to change together:
   - The sideways query, in "phone" and "sideways" below, and `sideways_phone` in src/game.stet, which
     scrolls a night to the top. CSS can't name a query, so a test holds the three to each other.
   - The 600 in "narrow", "phone" and "cropped". The 500 in "sideways" and "cropped".
   - --lot-shape, and the lot's width and height in src/rules/lot.stet. A test holds these too.
   - Each --height-around-lot, and the masthead's height, the padding and the gap in its layout.

   This sheet comes before the views' own, so a selector names an ancestor in order to outrank them. */

/* Desktop. The lot is as large as it can be with all of it in the window. */
.page {
  /* The picture's width over its height, which is 43 cells by 25. */
  --lot-shape: 1.72;

  /* The padding, the masthead and the gap take 82px above the lot. As much again shows the key. */
  --height-around-lot: 164px;
  --lot-width: calc((100dvh - var(--height-around-lot)) * var(--lot-shape));
  display: grid;
  grid-template-columns: minmax(0, max(640px, var(--lot-width))) 320px;
  grid-template-areas: "masthead till" "stage desk" "below desk";
  grid-template-rows: auto auto 1fr;
  justify-content: center;
  align-content: start;
  gap: 12px 18px;
  min-height: 100dvh;
  padding: 12px 18px 18px;
}

.masthead { grid-area: masthead }
.key { grid-area: below; align-self: start }
.till { grid-area: till }
.stage { grid-area: stage; display: grid; align-content: start; gap: 10px }
.desk { grid-area: desk; display: grid; align-content: start; gap: 14px; min-width: 0 }

/* Stacked */
@media (max-width: 980px) {
  .page {
    grid-template-areas: "masthead" "till" "stage" "desk" "below";
    grid-template-rows: none;
    grid-template-columns: minmax(0, 1fr);
    gap: 8px;
    padding: 8px 10px 18px;
  }
}

/* Narrow */
@media (max-width: 600px) {
  .masthead hgroup { display: flex; flex: 1 0 100%; align-items: baseline; justify-content: space-between }
  .masthead hgroup p { font-size: 1.6rem }
  .masthead .program { margin-left: 6px }
}

/* Phone */
@media (max-width: 600px), (orientation: landscape) and (max-width: 980px) and (max-height: 500px) {
  .program li:first-child { display: none }
  .program li { font-size: 0.62rem }
  .program li:nth-child(6) { translate: -64% }
  .program li:nth-child(7) { translate: -30% }
  .program li::after { display: none }

  .scene .caption { top: 4px; padding: 4px 10px; font-size: 0.75rem }
  .tag .label, .tag text { scale: 1.45 }
}

/* Sideways */
@media (orientation: landscape) and (max-width: 980px) and (max-height: 500px) {
  .page {
    /* The padding, the masthead and the gap take 55px above the lot, and 7px is left clear below. */
    --height-around-lot: 62px;

    /* svh is the height with the browser's bars showing, so the lot holds still as they slide. */
    --lot-width: calc((100svh - var(--height-around-lot)) * var(--lot-shape));
    grid-template-areas: "masthead till" "stage desk" "below desk";
    grid-template-rows: auto auto 1fr;
    grid-template-columns: minmax(0, var(--lot-width)) minmax(250px, 1fr);
    gap: 4px 8px;
    padding: 4px 8px 18px;
  }

  .page .masthead { gap: 0 8px }
  .masthead hgroup { flex: 0 0 3.9rem }
  .masthead h1 { position: absolute; clip-path: inset(50%) }
  .masthead hgroup p { font-size: 1.4rem }
  .masthead .program { flex-basis: 260px; height: 50px; margin-top: -3px }
  .program li { gap: 10px }

  .page .till { gap: 4px }
  .till dl { gap: 10px }
  .till dt { font-size: 0.62rem }
  .till dd { font-size: 1.1rem }
  .till .controls { gap: 4px }

  .ticket header { gap: 4px; padding: 4px 10px 0; line-height: 1.25 }
  .ticket h2 { font-size: 1rem }
  .ticket small { font-size: 0.75rem }
  .ticket .car-picture { width: 52px }
  .ticket blockquote { padding: 6px 10px; font-size: 1rem; line-height: 1.2 }
  .ticket .pencil { padding: 0 10px 4px; font-size: 0.88rem }
  .ticket footer { gap: 6px; padding: 6px 10px 8px; font-size: 0.82rem; line-height: 1.25 }
  .ticket button { padding-inline: 4px; font-size: 0.75rem; flex: auto }

  /* The buttons come before the instruction, so that a long one can't push them out of view. */
  .ticket .row { order: -1; gap: 4px }
}

/* Cropped. src/views/scene.stet says which columns of cells to keep. */
@media (max-width: 600px), (max-width: 720px) and (max-height: 500px) {
  .stage .scene { container-type: inline-size }

  .stage .scene > svg {
    width: calc(100% * var(--all-columns) / var(--columns));
    margin-left: calc(-100% * var(--first-column) / var(--columns));
  }

  .scene .street-sign { display: grid }

  /* The crop makes the picture taller, and on a sideways phone all of it still has to fit. */
  @media (orientation: landscape) and (max-height: 500px) {
    .stage .scene { width: min(100%, var(--lot-width) * var(--columns) / var(--all-columns)); margin-inline: auto }
  }
}
