// Bursts in the sky on either side of the saucer.

data Burst { x: Int, y: Int, hue: Int }

const bursts = [
  Burst { x: 110, y: 120, hue: 45 },
  Burst { x: 660, y: 60, hue: 165 },
  Burst { x: 220, y: 20, hue: 330 },
  Burst { x: 730, y: 180, hue: 20 },
  Burst { x: -60, y: 220, hue: 200 },
  Burst { x: 880, y: 90, hue: 280 },
]

pub view Fireworks() {
  for i, burst in bursts key i {
    <g transform="translate({burst.x} {burst.y})">
      <g class="burst" stroke="hsl({burst.hue} 100% 72%)" style.animation-delay="{-460 * i}ms">
        for degrees in 0..360 by 20 {
          <path
            transform="rotate({degrees})"
            d={if degrees % 40 == 0 { "M 34 0 H 66 M 76 0 h 1" } else { "M 22 0 H 44 M 56 0 h 1" }}
          />
        }
      </g>
    </g>
  }
}
