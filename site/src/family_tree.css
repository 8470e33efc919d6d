.family-tree { margin: .5rem 0 0; font-family: var(--font-sans) }
svg { display: block; width: 100%; height: auto }

.generation { fill: var(--muted-foreground); font-size: 10px; letter-spacing: .08em; text-transform: uppercase }
.descent { fill: none; stroke: var(--input); stroke-linejoin: round }
.descent.marked { stroke: var(--primary-text); stroke-width: 2 }

.dish { text-decoration: none; --agar: light-dark(#e9e3d3, #38332b); --rim: var(--input) }
.dish rect { fill: var(--card); stroke: var(--border) }
.dish:hover rect, .dish[aria-current] rect { fill: color-mix(in srgb, var(--primary) 14%, var(--card)) }
.dish[aria-current] rect { stroke: var(--primary-text) }
.agar { fill: var(--agar); stroke: var(--rim); stroke-width: 1.5 }
.colony { fill: #fffdf7; stroke: #fffdf7; stroke-width: 4; stroke-dasharray: 1 1.1 }
.code { fill: var(--foreground); font: bold 13px var(--font-typed) }
.caption { fill: var(--muted-foreground); font-size: 9.5px }

.is-shelved { --agar: #a9c08b; --rim: #4a6338 }
.is-reserved { --agar: #ebc877; --rim: #96701a }
.is-lent { --agar: #a3bcd6; --rim: #3f6489 }
.is-awaiting .agar { stroke-dasharray: 3 2.5 }
.is-rejected .colony, .is-discarded .colony { display: none }
.is-rejected .code, .is-discarded .code { fill: var(--muted-foreground); text-decoration: line-through }

.held, .condemned { --agar: #eeb0a6; --rim: #b3261e }
.held .caption, .condemned .caption { fill: var(--alarm); font-weight: bold }
.bar { stroke: #b3261e; stroke-width: 2.5 }
.warns .descent.marked { stroke: var(--alarm) }
.warns .marked rect { fill: color-mix(in srgb, var(--alarm) 16%, var(--card)); stroke: var(--alarm) }

@media print { .family-tree :global(button) { display: none } }
