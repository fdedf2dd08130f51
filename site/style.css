@import "stet/look";

@palette { color: #a8352a; gray: warm }

:root {
  --font-heading: "Iowan Old Style", Palatino, Georgia, "Liberation Serif", serif;
  --font-size: 14px;
  --radius: 6px;
  --night: #1d2830;
  --cream: #fbf6e8;
  --rule: #e2d8bf;
  --ink: #3a3028;

  /* The map is as large as the window's height allows. */
  --map-width: max(34rem, (100dvh - 140px) * 10 / 7);
}

html, body { background: var(--night) }

.game {
  max-width: calc(var(--map-width) + 520px);
  margin: 0 auto;
  padding: 0 16px 32px;
  background: none;
}

.game > main {
  display: grid;
  grid-template-columns: minmax(0, var(--map-width)) minmax(370px, 1fr);
  gap: 14px;
}

.masthead { display: flex; align-items: center; gap: 8px 28px; min-height: 64px; color: var(--cream) }
.masthead h1 { margin: 0; font-size: 26px; white-space: nowrap }
.masthead h1 em { font-weight: 400; color: #d9c9a0 }

.chart { overflow: hidden; border-radius: 10px; background: var(--cream) }
.sheet { position: relative; width: 100% }
.sheet canvas { display: block; width: 100% }

@media (max-width: 860px) {
  .game { padding-inline: 8px }
  .game > main { grid-template-columns: minmax(0, 1fr) }
}
