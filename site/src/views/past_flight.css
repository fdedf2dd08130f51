#past-flight { display: flex; flex-wrap: wrap; align-items: center; gap: 4px 8px; padding: 5px 10px; border-radius: 6px; background: var(--night); color: var(--cream); font-size: 12.5px; line-height: 1.25 }
#past-flight > :global(svg) { flex: none; color: #f0c233 }
#past-flight button { margin-left: auto; border: 0; background: var(--cream); color: var(--ink) }
#past-flight button:focus-visible { outline-color: #f0c233 }
p { flex: 1 1 10rem; margin: 0 }
span { white-space: nowrap }
strong { display: block; color: #f0c233 }

@media (forced-colors: active) {
  #past-flight, #past-flight button { border: 1px solid }
  #past-flight > :global(svg) { color: CanvasText }
}
