// The birds that are at home wheel round the loft between flights. It's only for show, so CSS moves
// them and the canvas can rest.
import ../rules/county { height, loft, width }

pub view LoftFlock(count: Size) {
  <svg class="layer flock" viewBox="0 0 {width} {height}" aria-hidden="true">
    <g transform="translate({loft.x} {loft.y - 1.0})">
      for i in 0..count {
        <g
          class="orbit"
          style.animation-duration="{7.0 + F64(i) * 0.6}s"
          style.animation-delay="{-F64(i) * 1.9}s"
        >
          <g transform="translate({5.5 + F64(i % 4) * 1.1} 0) scale(0.12)">
            <path
              class="wings"
              d="M0 -9L2 -3Q8 -7 13 2Q6 0 2 3L3.4 10H-3.4L-2 3Q-6 0 -13 2Q-8 -7 -2 -3Z"
              style.animation-delay="{-F64(i) * 0.13}s"
            />
          </g>
        </g>
      }
    </g>
  </svg>
}
