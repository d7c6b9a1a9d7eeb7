.receipt { display: grid; gap: 4px; padding: 16px 18px; text-align: center; color: #2b2118; background: #f7ecd2; border-top: 6px solid #b3262f; border-radius: 10px }
h2 { margin: 0; font: 700 1.3rem var(--font-heading); color: inherit }
p { margin: 0 }
.stars { color: #b9790a; letter-spacing: 0.08em; white-space: nowrap }
.unlit { color: #d9caa6 }
.receipt .stars { font-size: 2.8rem; line-height: 1.1 }
.verdict { font: italic 1.1rem var(--font-heading) }
.next-star { color: #65543f }

dl { display: grid; gap: 4px; margin: 12px 0 4px; padding-top: 12px; border-top: 2px dashed #cdbb94 }
dl div { display: flex; align-items: baseline; justify-content: space-between }
dt, dd { margin: 0; color: inherit; font-size: inherit; font-weight: inherit }
.total { margin-top: 4px; padding-top: 6px; border-top: 1px solid #2b2118; font: 700 1.5rem var(--font-heading) }

.again { display: grid; gap: 8px }
.stubs { grid-column: 1 / -1; display: grid; gap: 8px; min-width: 0 }
.stubs h2 { color: var(--gold) }
.short { color: #ff8f84; font-weight: 600 }
