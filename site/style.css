@import "stet/look";

@palette { color: #f0cf94; gray: cool }

:root {
  --cloth: #1d2b47;
  --dough: #faebcb;
  --night: #10182a;
  --faint: #a9b4cc;
  --seam: rgb(250 235 203 / 0.16);
  --radius: 10px;
  --font-heading: "Iowan Old Style", "Palatino Linotype", Palatino, Georgia, "Liberation Serif", serif;
}

body { background: var(--night); }

h2 {
  margin: 0;
  font: italic 400 1.15rem/1.2 var(--font-heading);
  letter-spacing: 0;
}
