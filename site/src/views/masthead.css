.masthead { display: flex; flex-wrap: wrap; align-items: center; justify-content: space-between; gap: 4px 28px; min-height: 64px; padding-block: 8px; color: var(--cream) }
h1 { margin: 0; font-size: 27px; white-space: nowrap }
h1 em { font-weight: 400; color: #d9c9a0 }

dl { display: flex; gap: 36px; margin: 0 }
dl div { display: block }
dt { color: #a9b4b8; font-size: 11px; font-weight: 600; letter-spacing: 0.07em; text-transform: uppercase }
dd { display: flex; align-items: center; gap: 10px; margin: 0; font-family: var(--font-heading); font-size: 19px; line-height: 1.2; white-space: nowrap }
#pole { display: block; color: #cdb6f7 }
#pole small { display: block; color: inherit; font-size: 13px; line-height: 1 }
#points { color: #f0c233 }

.days { display: flex; gap: 5px }
.days i { width: 9px; height: 9px; border: 1.5px solid #8a979d; border-radius: 50% }
.days i:last-child { border-color: #f0c233; border-radius: 1px; rotate: 45deg }
.days .past { background: #8a979d }
.days .today { border-color: var(--cream); background: var(--cream) }

.commands { display: flex; gap: 6px }
button { border: 1px solid #45545e; background: none; box-shadow: none; color: var(--cream) }
button:hover { background: #31404a }

@media (max-width: 860px) {
  .masthead { column-gap: 8px }
  h1 { font-size: 22px }
  dl { order: 1; justify-content: space-between; gap: 12px; width: 100% }
  dd { font-size: 17px }
}

@media (forced-colors: active) {
  .days .past { background: CanvasText }
  .days .today { outline: 1.5px solid; outline-offset: 1px; background: Highlight }
}
