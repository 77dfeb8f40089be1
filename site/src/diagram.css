.rock {
  border-radius: var(--radius);
  background:
    repeating-linear-gradient(178deg, transparent 0 27px, #0000000a 28px 29px, transparent 30px 47px, #ffffff10 48px 53px),
    var(--rock);
  overflow: hidden;
}

svg { display: block; width: 100% }
.way { fill: none; stroke: var(--hollow); stroke-width: 11; stroke-linejoin: round }
.route { fill: none; stroke: var(--primary-text); stroke-width: 4; stroke-linejoin: round }
.sun { fill: #f0a81c; stroke: #fbe3a3; stroke-width: 4 }

.space { cursor: pointer; outline: none }
.walls { fill: var(--hollow); stroke: var(--rock-edge); stroke-width: 1 }
.full .walls { fill: color-mix(in srgb, var(--load) 16%, var(--hollow)) }
.space:hover:not(.on-route, .blocked) .walls { stroke: var(--muted-foreground); stroke-width: 2 }
.on-route .walls { stroke: var(--primary-text); stroke-width: 2.5 }
.blocked .walls { stroke: var(--foreground); stroke-width: 3; stroke-dasharray: 7 5 }
.space.at-fault .walls { fill: color-mix(in srgb, var(--over) 14%, var(--hollow)); stroke: var(--over); stroke-width: 4 }
.space:focus-visible .walls { stroke: var(--foreground); stroke-width: 4 }

text { fill: var(--foreground) }
.kind { fill: var(--muted-foreground); font-size: 10.5px }
.blocked .kind { fill: var(--over); font-weight: 700 }
.figure { font-size: 12.5px; font-weight: 650; text-anchor: end }
.vacant .figure { fill: var(--muted-foreground); font-weight: 450 }
.over .figure { fill: var(--over) }
.name { font-size: 13.5px; font-weight: 600 }
.gauge { fill: color-mix(in srgb, var(--foreground) 12%, transparent) }
.level { fill: var(--load) }

.tag rect { fill: var(--foreground) }
.tag.overdue rect { fill: var(--over) }
.tag text { fill: var(--hollow); font-size: 10.5px; font-weight: 700; text-anchor: middle }
