.masthead { display: flex; flex-wrap: wrap; align-items: center; gap: 4px 20px }
hgroup { display: block; margin: 0 }
h1 { margin: 0; font-size: 1rem; font-style: italic; color: var(--gold); white-space: nowrap }
hgroup p { margin: 0; font: 700 2.1rem/1.1 var(--font-heading); font-variant-numeric: lining-nums tabular-nums; color: var(--foreground) }

.program { position: relative; flex: 1 1 520px; height: 58px; margin-right: 8px }
.program > div { position: absolute }
.band { inset: 26px 0 auto; height: 6px; background: #343a52 }
.penciled { top: 22px; height: 14px; border: 2px solid #fff; border-radius: 5px }
.needle { top: 21px; width: 16px; height: 16px; translate: -50%; border: 3px solid var(--night); border-radius: 50%; background: #fff }

ol { margin: 0; padding: 0; list-style: none }
li { position: absolute; top: 3px; display: grid; gap: 14px; margin: 0; translate: -50%; font-size: 0.76rem; line-height: 19px; text-align: center; white-space: nowrap }
li::after { content: ""; position: absolute; left: calc(50% - 1px); top: 20px; width: 2px; height: 12px; background: var(--night); box-shadow: 0 0 0 1px #fff8 }
li b { font-weight: 600 }
li span { color: var(--muted-foreground) }

.till { display: flex; align-items: center; justify-content: space-between; gap: 12px }
dl { display: flex; gap: 22px; margin: 0 }
dt { font-size: 0.72rem; font-weight: 700; letter-spacing: 0.12em; text-transform: uppercase; color: var(--muted-foreground) }
dd { margin: 0; font: 700 1.7rem/1.15 var(--font-heading); font-variant-numeric: lining-nums tabular-nums }
.tips { color: #8ff0ae }
.fines { color: var(--muted-foreground) }
.fines.owed { color: #ff8f84 }

.controls { display: flex; gap: 6px }
button[aria-pressed="true"] { color: #1a1406; background: var(--gold) }
