h2 { margin: 0 0 6px; font: 700 0.72rem var(--font-sans); letter-spacing: 0.12em; text-transform: uppercase; color: var(--gold) }
ul { display: grid; gap: 6px; margin: 0; padding: 0; list-style: none; font-size: 0.88rem }
li { margin: 0 }
small { display: block; color: var(--muted-foreground); line-height: 1.25 }
q { font: italic 0.92rem/1.25 var(--font-heading) }

.lull { display: grid; place-content: center; min-height: 9rem; margin: 0; padding: 16px 24px; text-align: center; color: var(--muted-foreground); border: 2px dashed #fff2; border-radius: 10px }

.waiting li, .line li, .caller, .request { display: flex; align-items: center; gap: 10px; padding: 7px 10px; background: var(--panel); border-radius: 8px }
.waiting li.jammed { background: #45191d; box-shadow: inset 3px 0 #ff5548 }
.waiting li.jammed small { color: #f6c9c4 }
li :global(.car-picture), .request :global(.car-picture) { width: 48px }
.meter { margin-inline-start: auto; text-align: end; white-space: nowrap; font-variant-numeric: tabular-nums }

.calls li { display: grid; grid-template-columns: minmax(0, 1fr) 4rem; align-items: center; background: var(--panel); border-radius: 8px }
.caller { gap: 8px; min-height: 44px; padding-inline: 8px 6px; text-align: start; cursor: pointer }
.caller:hover { background: #272d47 }
.caller[aria-disabled="true"] { background: var(--panel); opacity: 1; cursor: default }
.named { margin-inline-start: auto; padding: 1px 10px; color: #fff; background: #10131f; border: 2px solid #fff; border-radius: 1em; font-variant-numeric: tabular-nums }
.coffee { align-self: stretch; height: auto; min-height: 44px; padding: 0 }
.having-coffee { text-align: center; color: var(--gold) }
.no-coffee { grid-column: 1 / -1; padding: 4px 10px 8px; color: #f6c9c4 }

.request { font-size: 0.88rem; box-shadow: inset 3px 0 #7cc4ff }
.request button { margin-top: 6px }
.left-for-guest { margin: 0; font-size: 0.88rem; color: #7cc4ff }

.valets { gap: 2px; color: var(--muted-foreground) }
.valets b { color: var(--foreground) }
