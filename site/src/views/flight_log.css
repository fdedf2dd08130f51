p { margin: 0 0 8px; color: var(--muted-foreground); font-size: 13px }
.lost { margin: 8px 0 0; font-style: italic }
