.tally { color: var(--ink) }
.tally.over { color: var(--red-ink) }
.method { margin: 0.5rem 0; padding-left: 1.4rem; font: 1.08rem/1.45 var(--font-heading); color: var(--ink) }
.method li + li { margin-top: 0.7rem }

.suspects { display: grid; gap: 0.35rem; font-size: 0.9rem }
.suspects strong { font: bold 1.7rem var(--font-heading); color: var(--ink) }
.bar { height: 0.5rem; overflow: hidden; border-radius: 1rem; background: #22335c1f }
.bar div { height: 100%; background: var(--ink); transition: width 0.6s }
.settled .bar { background: #2d8a58 }
.enough { font-weight: 600; color: var(--green-ink) }

.readings :global(:is(th, td)) { padding: 0.35rem 0.3rem }
.readings :global(tr:has([aria-current="true"])) { --row-background: var(--marked-row) }
.likeness { display: block; color: var(--pencil) }
.drawn { color: var(--red-ink) }
.drawn.agrees { color: var(--green-ink) }

.recall { display: grid; grid-template-columns: 2.2rem 2.2rem; gap: 2px; width: auto; padding: 0 }
.recall span { border-radius: 4px; font-size: 0.78rem; font-weight: bold; line-height: 1.55; text-align: center }
.red { background: var(--red-clip); color: white }
.black { background: var(--black); color: white }
.yellow { background: var(--yellow) }
.green { background: var(--green) }
