#past-flight { display: flex; align-items: center; gap: 8px; padding: 5px 10px; border-radius: 6px; background: var(--night); color: var(--cream); font-size: 12.5px; line-height: 1.25 }
#past-flight > :global(svg) { flex: none; color: #f0c233 }
p { flex: 1; margin: 0 }
strong { display: block; color: #f0c233 }

.row-link { font-weight: 600; text-align: left; white-space: normal }
.row-link:disabled { color: var(--ink); opacity: 1; text-decoration: none }
