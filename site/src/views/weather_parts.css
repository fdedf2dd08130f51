.sky { display: inline-flex; align-items: center; gap: 5px; vertical-align: top }
@media (max-width: 400px) { .sky :global(svg) { display: none } }
