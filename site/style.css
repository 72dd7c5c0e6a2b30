@import "stet/look";

@palette { color: #f0a04b; gray: cool }

:root {
  --font-heading: "Rockwell", "Iowan Old Style", Georgia, "DejaVu Serif", serif;
  --radius: 8px;
  --background: #0f1c24;
  --card: #172932;
  --popover: #172932;
  --border: #2c434e;
  --muted: #1f3540;
  --foreground: #f3eee0;
  --muted-foreground: #a9bcc3;
}

/* The picture, the legend and the panels share these colors. */
.look-rust { --coat: #bd5522 }
.look-scale { --coat: #5f6b94 }
.look-bare { --coat: #dde3e6 }
.look-primer { --coat: #f1cf45 }
.look-paint { --coat: #2fa58d }
