.star { fill: #fff; opacity: 0.7 }
.twinkling { animation: twinkle 3.5s ease-in-out infinite alternate }
.moon { fill: #fdf1c7 }
.far-hills { fill: #2c2660 }
.building { fill: #171741 }
.window { fill: #ffd27a; opacity: 0.85 }
.green { fill: #0f2238 }

@keyframes twinkle {
  to { opacity: 0.1 }
}
