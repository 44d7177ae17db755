header { padding-bottom: 2.5rem; overflow: clip }
hgroup { position: relative; z-index: 1; padding: 1.6rem 1rem 0.6rem; color: #fff; text-align: center }
h1 { font-size: clamp(2rem, 5vw, 3.4rem); line-height: 1.05; text-shadow: 0 2px 12px #2c1a4466 }
hgroup p { margin-top: 0.4rem; color: inherit; font-size: 1.05rem; text-wrap: balance }
.scene { display: grid; height: clamp(17rem, 48vh, 34rem) }

/* A phone shows just the first table, at a size that can be read. */
@media (max-width: 40rem) { .scene { width: 200vw; height: 85vw } }
