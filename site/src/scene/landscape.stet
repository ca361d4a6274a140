// The sky and the village. They run well past the picture's frame, to fill a window of any shape.
import random

data Star { x: Int, y: Int, radius: F64 }

const stars = scatter_stars(260)

fn scatter_stars(count: Size) -> List<Star> {
  var rng = random.new(1977), scattered = List<Star>()
  for _ in 0..count {
    (x, y) = (rng.between(-500, 1300), rng.between(-400, 440))
    scattered.push(Star { x, y, radius: 0.6 + 1.2 * rng.float() * rng.float() })
  }

  scattered
}

pub view Landscape() {
  for i, star in stars key i {
    <circle
      class="star"
      class.twinkling={i % 9 == 0}
      cx={star.x}
      cy={star.y}
      r={star.radius}
      style.animation-delay="{-(i % 7)}s"
    />
  }
  <path class="moon" d="M 716 52 a 32 32 0 1 0 30 48 a 28 28 0 0 1 -30 -48"/>
  <path
    class="far-hills"
    d="M -1600 500 Q -900 400 -400 490 Q -120 400 130 468 T 520 480 Q 720 410 960 470 T 2400 480 V 900 H -1600 Z"
  />
  <Church x={20}/>
  for x in [-260, -170, -70, 760, 850, 990] { <Cottage x={x}/> }
  for x in [-320, -105, 88, 722, 925, 1070, 1110] { <Tree x={x}/> }
  <path class="green" d="M -1600 570 Q -300 530 400 548 T 2400 560 V 900 H -1600 Z"/>
}

view Church(x: Int) {
  <g transform="translate({x} 556)">
    <path class="building" d="M -14 0 V -96 L 2 -150 L 18 -96 V -52 H 46 L 60 -32 V 0 Z"/>
    <circle class="window" cx="2" cy="-82" r="6"/>
    <path class="window" d="M 28 -18 v -12 a 5 5 0 0 1 10 0 v 12 z"/>
  </g>
}

view Cottage(x: Int) {
  <g transform="translate({x} 558)">
    <path
      class="building"
      d="M -32 0 V -38 H -38 L 0 -70 L 14 -58 V -70 H 23 V -51 L 38 -38 H 32 V 0 Z"
    />
    <rect class="window" x="-18" y="-33" width="11" height="12"/>
    <rect class="window" x="7" y="-33" width="11" height="12"/>
  </g>
}

view Tree(x: Int) {
  <path
    class="building"
    transform="translate({x} 558)"
    d="M -3 0 V -18 C -30 -24 -16 -70 0 -92 C 16 -70 30 -24 3 -18 V 0 Z"
  />
}
