@import "stet/look";

@palette { color: #1f5c4a }

:root {
  --font-heading: "Iowan Old Style", "Palatino Linotype", Palatino, Georgia, serif;
  --background: light-dark(#f6f1e4, #141a1b);
  --card: light-dark(#fffcf4, #1d2526);
  --border: light-dark(#dcd2ba, #323d3e);
  --land: light-dark(#e9e8c9, #1c2826);
  --ink: #23282a;
  --marker: light-dark(#0b6cf0, #6db4ff);
  --muted: light-dark(#ece4cf, #283132);
  --late: light-dark(#b3341f, #ff9d85);

  /* These three are kept for signals, so no train is painted in them. */
  --red: #f0483e;
  --yellow: #f7bd1e;
  --green: #2fc46f;
}
