@import "stet/look";

/* The colors are an airport's at dusk: navy, with the yellow of its signs. */
@palette { color: #ffcf3f; gray: cool }

:root {
  --radius: 10px;
  --sign: #ffcf3f;
  --night: #0e1222;
  --panel: #181e36;
  --raised: #242c4b;
  --quiet: #aab3d1;
}

html,
body {
  background: var(--night);
}
