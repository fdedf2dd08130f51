.orbit { animation: wheel linear infinite }
.wings { fill: #56647b; stroke: #fffdf6; stroke-width: 1; animation: flap 0.24s ease-in-out infinite alternate }

@keyframes wheel { to { transform: rotate(-360deg) } }
@keyframes flap { to { transform: scaleX(0.55) } }

@media (prefers-reduced-motion: reduce) { .flock { display: none } }
