@import "stet/look";
@import "./src/phones.css";

@palette { color: #1f5c4a; gray: warm }

:root {
  --font-heading: "Iowan Old Style", "Palatino Linotype", Palatino, Georgia, serif;
  --background: light-dark(#f6f1e4, #141a1b);
  --card: light-dark(#fffcf4, #1d2526);
  --border: light-dark(#dcd2ba, #323d3e);
  --land: light-dark(#e9e8c9, #1c2826);
  --ink: #23282a;
  --marker: light-dark(#0b6cf0, #6db4ff);
  --muted: light-dark(#eee7d4, #283132);
  --secondary: light-dark(#eee7d4, #283132);
  --late: light-dark(#b3341f, #ff9d85);

  /* These three are kept for signals, so no train is painted in them. */
  --red: #f0483e;
  --yellow: #f7bd1e;
  --green: #2fc46f;
}

h2, h3 { font-family: var(--font-heading) }
