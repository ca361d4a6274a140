svg {
  display: block;
  width: 100%;
  height: 100%;
  background: linear-gradient(var(--night), #1d1b52 55%, #5b3572 88%);
}
