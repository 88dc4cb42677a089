.outcome { --tone: var(--alarm); border-top: 6px solid var(--tone); outline: none }
.outcome.right { --tone: #1f7a4b }
h2 { font-size: 1.35rem; color: var(--tone) }
.inventory { font-size: 0.85rem; color: var(--dark-pencil) }
.inventory span { white-space: nowrap }

.stars { display: flex; margin: 0; padding: 0; list-style: none }
.stars li { flex: 1; margin: 0; font-size: 0.85rem; text-align: center; color: var(--pencil) }
.stars li::before { content: "☆"; display: block; font-size: 2.4rem; line-height: 1 }
.stars .earned { color: inherit; font-weight: 600 }
.stars .earned::before { content: "★"; color: #d69a13 }

@media (prefers-reduced-motion: no-preference) {
  .stars .earned::before { animation: award 0.5s 0.7s backwards cubic-bezier(0.3, 1.8, 0.6, 1) }
  .stars .earned:nth-child(2)::before { animation-delay: 0.9s }
  .stars .earned:nth-child(3)::before { animation-delay: 1.1s }
}

@keyframes award {
  from { scale: 0; rotate: -90deg }
}

dl { display: flex; margin: 0; text-align: center }
dl div { flex: 1 }
dt { font-size: 0.85rem }
dd { margin: 0; font: bold 1.8rem var(--font-heading) }
dl div:last-child dd { color: var(--tone) }
