/* The whole picture takes no less room than the cropped one, so that the controls stay put. */
#stage { position: relative; min-height: var(--fitted-height); }
.whole { position: absolute; top: 0; right: 0; height: 24px; min-height: 0; border-radius: 0 0 0 8px; }
.whole[aria-pressed="true"] { background: var(--selected); color: var(--primary-text); }
svg { display: block; width: 100%; user-select: none; }
/* The padding keeps the zoom buttons off the leaves. It's even, since they zoom toward the middle. */
.shrunk svg { min-height: max(20rem, var(--fitted-height)); padding-block: 2.75rem; }
text {
  font: 600 16px var(--code-font);
  font-variant-ligatures: none;
  text-anchor: middle;
  dominant-baseline: central;
  fill: var(--ink, var(--muted-foreground));
}
path { fill: none; }

.caption { font: 600 11px var(--font-sans); letter-spacing: 0.12em; text-transform: uppercase; }
.caption.first { text-anchor: start; }
.rail { stroke: var(--track); stroke-width: 2; }
.sleepers { stroke: var(--track); stroke-width: 4; stroke-dasharray: 6 10; opacity: 0.6; }
.siding { fill: var(--muted); stroke: var(--track); stroke-width: 3; stroke-linejoin: round; }
.soil { fill: var(--value-tint); opacity: 0.4; }
.grass { stroke: var(--value-ink); stroke-width: 3; opacity: 0.45; }
.spent { font-weight: 400; opacity: 0.65; }

.planned { stroke: var(--track); stroke-width: 2; stroke-dasharray: 1 6; stroke-linecap: round; }
.bud { fill: var(--card); stroke: var(--track); stroke-width: 1.5; }
.branch { stroke: var(--bark); stroke-width: 3.5; stroke-dasharray: 1; }

.body { rx: 8px; fill: var(--tint); stroke: var(--ink); stroke-width: 1.5; }
.halo { rx: 12px; fill: none; stroke: transparent; stroke-width: 2.5; }
.value .body { rx: 17px; }
.value .halo { rx: 21px; }
.value { --tint: var(--value-tint); --ink: var(--value-ink); }
.operator { --tint: var(--operator-tint); --ink: var(--operator-ink); }
.operator .symbol { font-size: 21px; }
.function { --tint: var(--function-tint); --ink: var(--function-ink); }
.punctuation { --tint: var(--secondary); --ink: var(--muted-foreground); }
.terminus { --tint: transparent; --ink: var(--muted-foreground); }
.terminus .body { stroke-dasharray: 3 3; stroke-width: 1; }
.terminus text { font-weight: 400; }
.in-dropped { opacity: 0; pointer-events: none; }
.subject .halo, .rival .halo { stroke: var(--foreground); }
.rival .halo { stroke-dasharray: 5 4; }
.unreadable, .offender { --tint: var(--destructive-soft); --ink: var(--destructive); }
.offender .halo { stroke: var(--destructive); }

@media (prefers-reduced-motion: no-preference) {
  .token, .sliding { transition: transform 0.55s cubic-bezier(0.4, 0, 0.2, 1), opacity 0.2s; }
  .in-dropped { transition-delay: 0s, 0.55s; }
  /* To animate hundreds of tokens that are out of sight would slow each step. */
  .distant { transition: none; }
  /* A token that slides into its pane stays clipped until it has arrived. */
  .carriage:not([clip-path]) { transition: clip-path 0s 0.55s allow-discrete; }
  .branch { animation: grow 0.55s ease-in-out; }
}

@keyframes grow {
  from { stroke-dashoffset: 1; }
}
