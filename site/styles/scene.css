/* The picture of a line. It's as large as lets all four fit in the window. */
.scene {
  display: block;
  width: min(100%, clamp(500px, (100dvh - 320px) * 1.27, 800px));
  overflow: visible;
  user-select: none;
}

.scene text { font-weight: 700; text-anchor: middle; }
.scroll-count { fill: #fff; font-size: 19px; }
.you-tag { fill: var(--gold); font-size: 12px; }
.speech { font-size: 13px; }

.window { fill: #fdf6dc; stroke: #dcc59c; stroke-width: 2.5; }
.banner { fill: var(--livery); opacity: 0.22; }
.carpet, .livery { fill: var(--livery); }
.sleeve { stroke: var(--livery); stroke-width: 8; stroke-linecap: round; }

.greeting .bubble { fill: var(--greeting); }
.greeting .speech { fill: #fff; }
.reading .bubble { fill: var(--reading); }
.reading .speech { fill: var(--ink); }

/* This is how long it takes to shuffle forward by one place. */
.play { --step: 600ms; }
.play.hurried { --step: 280ms; }

.walker.gone { opacity: 0; }
.tempted { opacity: 0; }

@media (prefers-reduced-motion: no-preference) {
  /* Each person starts a little after the one ahead, so a step ripples down the line. */
  .walker {
    --lag: calc(var(--place) * var(--step) / 12);
    transition: transform var(--step) ease-in-out var(--lag), opacity var(--step);
  }

  .left-foot { animation: waddle-left var(--step) var(--lag); }
  .right-foot { animation: waddle-right var(--step) var(--lag); }
  .player, .ghost-copy { animation: arrive 500ms ease-out; }
  .hovering { animation: hover 1.2s ease-in-out infinite alternate; }
  .waving { transform-origin: 59px 68px; animation: wave 350ms ease-in-out infinite alternate; }
  .unrolling { transform-origin: 82px 76px; animation: unroll calc(var(--step) / 2) ease-out; }
}

@keyframes waddle-left { 25%, 75% { transform: translateY(-3px) rotate(-3deg); } 50% { transform: rotate(2deg); } }
@keyframes waddle-right { 25%, 75% { transform: translateY(-3px) rotate(3deg); } 50% { transform: rotate(-2deg); } }
@keyframes arrive { from { transform: translateX(70px); opacity: 0; } }
@keyframes hover { to { transform: translateY(-4px); } }
@keyframes wave { to { transform: rotate(22deg); } }
@keyframes unroll { from { transform: scaleY(0.15); } }
