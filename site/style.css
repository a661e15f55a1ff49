@import "stet/look";

@palette { color: #1d6f78; gray: warm }

:root {
  --font-heading: "Iowan Old Style", "Palatino Linotype", Palatino, Georgia, "Liberation Serif", serif;
  --paper: #faf5e6;
  --ink: #3a2e2a;
  --rule: #ddd2b4;
  --shade: rgb(50 45 20 / 0.16);
  --water: #7fbfcc;
  --paving: #fbf4e2;
  --gold: #f7c948;
  --marked: #7a2a8c;
  --west: #c4503a;
  --west-text: #a53b28;
  --east: #1f8f93;
  --east-text: #14696d;
}

body { background: var(--paper); color: var(--ink) }
h1, h2, h3 { font-family: var(--font-heading) }
dialog { background: #fffdf6; color: var(--ink) }
dialog h2 { font-size: 1.4rem }
.toast { overflow-wrap: anywhere }

@media (prefers-reduced-motion: reduce) {
  * { animation: none !important }
}
