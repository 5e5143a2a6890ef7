.ripple { display: block; width: 100%; max-width: 16rem; margin-inline: auto }
.ring { fill: color-mix(in srgb, var(--primary) 7%, transparent); stroke: color-mix(in srgb, var(--primary) 35%, transparent) }
.next-ring { fill: none; stroke: var(--muted-foreground); stroke-width: .6; stroke-dasharray: 2 4 }
text { text-anchor: middle; dominant-baseline: central; font-weight: 600; fill: var(--card) }
.asker circle { fill: var(--foreground) }
.dot circle { fill: var(--primary-text); stroke: var(--card); stroke-width: 1.5 }
.dot text { text-transform: uppercase }
.answered circle { fill: var(--success) }
.passed circle, .released circle, .no_reply circle, .away circle { fill: var(--card); stroke: var(--muted-foreground); stroke-width: .8 }
.released circle, .no_reply circle, .away circle { stroke-dasharray: 2 2 }
.passed text, .released text, .no_reply text, .away text { fill: var(--muted-foreground) }

@media (prefers-reduced-motion: no-preference) {
  .ring, .dot { animation: widen .6s ease-out }
}
@keyframes widen { from { transform: scale(.4); opacity: 0 } }
