@import "stet/look";
@import "./layouts.css";

@palette { color: #e9b949; gray: cool }

:root {
  --font-heading: "Iowan Old Style", "Palatino Linotype", Palatino, Georgia, serif;
  --panel: #1a1e30;
  --gold: #f0c566;
  --night: #0e111e;

  /* A long list of waiting guests mustn't nudge the lot sideways under the pointer. */
  scrollbar-gutter: stable;
}

:root, body { background: var(--night) }

.page { --background: var(--night); outline: none }
