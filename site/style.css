@import "stet/look";

@palette { color: #e9b949; gray: cool }

:root {
  --font-heading: "Iowan Old Style", "Palatino Linotype", Palatino, Georgia, serif;
  --panel: #1a1e30;
  --gold: #f0c566;
  --night: #0e111e;

  /* A long list of waiting guests mustn't nudge the lot sideways under the pointer. */
  scrollbar-gutter: stable;
}

:root, body { background: var(--night) }

/* The lot is as large as it can be with all of it in the window, and the desk goes beside it. */
.page {
  --background: var(--night);
  display: grid;
  grid-template-columns: minmax(0, max(640px, calc((100dvh - 164px) * 1.72))) 320px;
  grid-template-areas: "masthead till" "stage desk" "below desk";
  grid-template-rows: auto auto 1fr;
  justify-content: center;
  align-content: start;
  gap: 12px 18px;
  min-height: 100dvh;
  padding: 12px 18px 18px;
  outline: none;
}

.masthead { grid-area: masthead }
.key { grid-area: below; align-self: start }
.till { grid-area: till }
.stage { grid-area: stage; display: grid; align-content: start; gap: 10px }
.desk { grid-area: desk; display: grid; align-content: start; gap: 14px; min-width: 0 }

@media (max-width: 980px) {
  .page {
    grid-template-areas: "masthead" "till" "stage" "desk" "below";
    grid-template-rows: none;
    grid-template-columns: minmax(0, 1fr);
    gap: 8px;
    padding: 8px 10px 18px;
  }
}

/* A phone that's held sideways has the desk beside the lot again. The views' style sheets and
   game.stet use this query too. */
@media (orientation: landscape) and (max-width: 980px) and (max-height: 500px) {
  .page {
    --lot-width: calc((100svh - 62px) * 1.72);
    grid-template-areas: "masthead till" "stage desk" "below desk";
    grid-template-rows: auto auto 1fr;
    grid-template-columns: minmax(0, var(--lot-width)) minmax(250px, 1fr);
    gap: 4px 8px;
    padding: 4px 8px 18px;
  }
}
