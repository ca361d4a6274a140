.burst { stroke-width: 3; stroke-linecap: round; animation: burst 2.76s ease-out infinite }

@keyframes burst {
  0% { scale: 0.05; opacity: 1 }
  45% { scale: 1; opacity: 1 }
  80%, 100% { scale: 1.15; opacity: 0; translate: 0 14px }
}
