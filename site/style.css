@import "stet/look";
@import "./large_text.css";

@palette { color: #a8325a; gray: warm }

:root {
  --font-heading: "Iowan Old Style", "Palatino Linotype", Palatino, Georgia, serif;
  --ink: #3a2440;
  --paper: #fffaf0;
  --offer: #ffe49c;
  --wish: #d3defe;
  --heart: #d02a62;
  --faded: #6b5870;
  --rule: #ead9c4;
  --unlucky: #3f76b5;
  --forgetting: #5d3a78;
  --winnie: #12796b;
  --knowable: #f5b722;
  --forced-gold: #a87400;  /* For high contrast, since it stands out from both black and white. */
  --radius: 0.75rem;
  --font-size: 1rem;
}

html, body { background: var(--paper); color: var(--ink) }

button:not(.plain), .button { min-height: 2.5rem; font-weight: 600 }
button.icon, .button.icon { min-width: 2.5rem }

/* Each kind of turn has its own wool, wherever the review shows it. */
.match { --wool: var(--heart) }
.unlucky { --wool: var(--unlucky) }
.forgetting { --wool: var(--forgetting) }
.winnies { --wool: var(--winnie) }

h1, h2, h3, p, ul, ol, dl, dd, figure { margin: 0 }
h1, h2, h3 { font-family: var(--font-heading); letter-spacing: 0 }

/* The drawings rely on round ends, since a dash of no length is how they make a dot. */
svg { stroke-linecap: round; stroke-linejoin: round }
.figure { display: block; width: 100%; overflow: visible }
.portrait { display: block; flex: none; border-radius: 50%; background: #f7dfb5; box-shadow: 0 0 0 2px #fff }

/* Each party has its own hour of the day. */
.at-tea {
  --sky-top: #7fc4ea; --sky-bottom: #e6f4ea; --sun: #fff3b8; --starlight: 0; --glow: 0;
  --tree: #4f9a68; --lawn: #8cc178; --cloth: #f3a9b4;
}

.at-supper {
  --sky-top: #6b4a94; --sky-bottom: #ffb37c; --sun: #ffe2a0; --starlight: 0.2; --glow: 0.22;
  --tree: #3c5560; --lawn: #5f8f6c; --cloth: #e0895c;
}

.at-wedding {
  --sky-top: #171a42; --sky-bottom: #4a3d84; --sun: #f6f0d8; --starlight: 0.8; --glow: 0.25;
  --tree: #1f3048; --lawn: #3e6a6c; --cloth: #a992d6;
}
