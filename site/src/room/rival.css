.winnie {
  --size: calc(0.85 * var(--unit));
  position: absolute;
  left: calc(-50 * var(--size));
  top: calc(-46 * var(--size));
  width: calc(100 * var(--size));
}
