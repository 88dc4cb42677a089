.sum { display: grid; gap: 0.4rem; margin-top: 0.4rem; font-size: 0.9rem }
ol { display: grid; gap: 0.4rem; margin: 0; padding-left: 1.5rem }
li, p { margin: 0 }
span, strong { white-space: nowrap }
.equation { font: 1.05rem/1.4 var(--font-heading); color: var(--ink) }
.last { padding-top: 0.3rem; border-top: 1px solid #22335c40 }
.last .equation { font-weight: bold }
