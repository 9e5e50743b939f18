@import "stet/look";

/* The colors are an airport's at dusk: navy, with the yellow of its signs. */
@palette { color: #ffcf3f; gray: cool }

:root {
  --radius: 10px;
  --more-height: 1.25rem;
  --fade-height: 1.125rem;
  --sign: #ffcf3f;
  --night: #0e1222;
  --panel: #181e36;
  --raised: #242c4b;
  --quiet: #aab3d1;
  --right: #5fe3a1;
  --wrong: #ff9a8f;
}

/* The widgets take the terminal's navy in place of the look's gray. */
.dark {
  --background: var(--night);
  --card: var(--panel);
  --popover: var(--panel);
  --secondary: var(--raised);
  --muted: var(--raised);
  --accent: #303a61;
  --border: #323b5e;
  --muted-foreground: var(--quiet);
}

html,
body {
  background: var(--night);
}

/* A notice stays clear of a panel's pinned buttons. */
.toasts {
  --toasts-inset: auto 1rem 4.75rem auto;
}

.panel {
  display: grid;
  gap: 0.625rem;
  padding: 1rem;
  border-radius: 14px;
  background: var(--panel);
  box-shadow: 0 0 0 1px #ffffff14;
}

.panel :is(h2, p) {
  margin: 0;
}

.panel h2 {
  font-size: 1.15rem;
  font-weight: 750;
}

.quiet {
  color: var(--quiet);
}

.right {
  color: var(--right);
}

.wrong {
  color: var(--wrong);
}

.actions {
  display: flex;
  gap: 0.5rem;
}

.actions button {
  min-height: 2.625rem;
}

.actions .primary {
  flex: 1;
  padding-inline: 0.25rem;
  font-weight: 700;
}

.heading {
  display: flex;
  align-items: baseline;
  justify-content: space-between;
  gap: 0.75rem;
}

/* A data table that fits in a side panel. */
.compact :is(th, td) {
  height: 2rem;
  padding: 0 0.3rem;
  background: none;
  font-size: 0.8125rem;
  white-space: nowrap;
}

/* A panel's buttons stay within reach, above the sign that there's more. Text fades out at them. */
.panel .actions {
  position: sticky;
  bottom: var(--more-height);
  z-index: 2;
  margin-block: -0.625rem -0.25rem;
  padding-block: calc(var(--fade-height) + 0.125rem) 0.25rem;
  background: linear-gradient(#0000, var(--panel) var(--fade-height));

  /* A control that shows through the fade still gets its touches. */
  pointer-events: none;
}

.panel .actions button {
  pointer-events: auto;
}

/* One that's hidden, beside or between the buttons, doesn't. */
.panel .actions::before {
  content: "";
  position: absolute;
  inset: var(--fade-height) 0 0;
  z-index: -1;
  background: var(--panel);
  pointer-events: auto;
}
