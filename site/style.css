@import "stet/look";
@import "./layout.css";

@palette { color: #ffd58a; gray: cool }

:root {
  --night: #0b0a1c;
  --ink: #f4eefc;
  --faint-ink: #b4add2;
  --gold: #ffd58a;
  --again: #ffa6c9;
  --homeward: #8fe8d6;
  --font-heading: "Iowan Old Style", "Palatino Linotype", Palatino, Georgia, "Liberation Serif", serif;
}

/* It's always night here, so the look's dark grays are tinted to match the sky. */
main.dark {
  --background: var(--night);
  --card: #1a1838;
  --popover: #1a1838;
  --muted: #262349;
  --secondary: #262349;
  --accent: #322e5c;
}

body { background: var(--night); color: var(--ink) }

.major { --chord: var(--gold) }
.minor { --chord: #aec3ff }

/* The notes go once round the color wheel, so a small step in pitch is a small step in color. */
.note-0 { --hue: 75 }
.note-1 { --hue: 105 }
.note-2 { --hue: 135 }
.note-3 { --hue: 165 }
.note-4 { --hue: 195 }
.note-5 { --hue: 225 }
.note-6 { --hue: 255 }
.note-7 { --hue: 285 }
.note-8 { --hue: 315 }
.note-9 { --hue: 345 }
.note-10 { --hue: 15 }
.note-11 { --hue: 45 }

h1, h2, p { margin: 0 }

h2 {
  color: var(--faint-ink);
  font: 600 0.7rem var(--font-sans);
  letter-spacing: 0.14em;
  text-transform: uppercase;
}

@media (prefers-reduced-motion: reduce) {
  * { animation: none !important; transition: none !important }
}
