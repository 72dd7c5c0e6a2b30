@import "stet/look";

@palette { color: #f0a04b; gray: cool }

:root {
  --font-heading: "Rockwell", "Iowan Old Style", Georgia, "DejaVu Serif", serif;
  --radius: 8px;
}

/* The page is always dark, so that the picture stands out. */
:root:has(.dark) {
  --background: #0f1c24;
  --card: #172932;
  --popover: #172932;
  --border: #2c434e;
  --muted: #243c48;
  --secondary: #2b4755;
  --accent: #2f4d5c;
  --foreground: #f3eee0;
  --muted-foreground: #a9bcc3;
}

/* The picture, the legend and the panels share these colors. */
.look-rust { --coat: #bd5522 }
.look-scale { --coat: #5f6b94 }
.look-bare { --coat: #c3ccd1 }
.look-primer { --coat: #f1cf45 }
.look-paint { --coat: #2fa58d }
.band-easy { --tint: #5fa3cc }
.band-working { --tint: #b9dcc8 }
.band-strained { --tint: #f6d253 }
.band-critical { --tint: #fb923c }
.band-over { --tint: #ff5468 }
.pulled { --tint: #4fdcff }
.squeezed { --tint: #ff8a4c }
.crew-morag { --crew: #fffaf0 }
.crew-tam { --crew: #5aa9ff }
.crew-ishbel { --crew: #e879c9 }

.panel { padding: 0.8rem 1rem; border: 1px solid var(--border); border-radius: 10px; background: var(--card) }

.caption {
  font: 600 0.7rem var(--font-sans);
  letter-spacing: 0.08em;
  text-transform: uppercase;
  color: var(--muted-foreground);
}

.swatch { display: inline-flex; align-items: center; gap: 0.4rem; white-space: nowrap }
.swatch::before { content: ""; width: 0.8rem; height: 0.55rem; border-radius: 2px; background: var(--tint, var(--coat)) }

.bar { height: 0.45rem; margin-block: 0.15rem; border-radius: 1rem; background: #0b161c; overflow: hidden }
.bar > div { height: 100%; background: var(--tint, var(--coat)); transition: width 0.3s }

/* Toasts keep clear of the orders, which are on the right. */
.toasts { --toasts-inset: auto auto 1rem 1rem }
