@import "stet/look";

@palette { color: #f0cf94; gray: cool }

:root {
  --cloth: #1d2b47;
  --dough: #faebcb;
  --night: #10182a;
  --faint: #a9b4cc;
  --seam: rgb(250 235 203 / 0.16);
  --radius: 10px;
  --font-heading: "Iowan Old Style", "Palatino Linotype", Palatino, Georgia, "Liberation Serif", serif;
}

body { background: var(--night); }

h2 {
  margin: 0;
  font: italic 400 1.15rem/1.2 var(--font-heading);
  letter-spacing: 0;
}

button { border: 1px solid var(--seam); box-shadow: none; background: transparent; color: var(--dough); }
button:hover:enabled { background: var(--seam); }
button:disabled { opacity: 0.4; }
button.ghost { border-color: transparent; }
button[aria-pressed="true"]:enabled { background: var(--dough); color: var(--night); }

.toasts { --toasts-inset: 4rem 1rem auto auto; }
