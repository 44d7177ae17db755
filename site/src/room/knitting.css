.layer, .aunt { --size: calc(0.85 * var(--unit)); position: absolute; max-width: none }
.layer { left: calc(-70 * var(--size)); top: calc(-61 * var(--size)); width: calc(140 * var(--size)) }
.aunt { left: calc(-50 * var(--size)); top: calc(-46 * var(--size)); width: calc(100 * var(--size)) }

.needle { stroke: #5b4a5e; stroke-width: 2.5; transform-origin: 50px 113px }

@media (prefers-reduced-motion: no-preference) {
  .needle { animation: knit 0.5s infinite alternate ease-in-out }
  .other { animation-direction: alternate-reverse; animation-delay: -0.2s }
}

@keyframes knit { to { rotate: 9deg } }
