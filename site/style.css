@import "stet/look";
@import "./styles/frame.css";
@import "./styles/diagram.css";
@import "./styles/totals.css";
@import "./styles/details.css";
@import "./styles/form.css";
@import "./styles/help.css";
@import "./styles/narrow.css";

@palette { color: #14607f }

:root {
  --font-sans: "Helvetica Neue", Helvetica, Arial, sans-serif;
  --font-heading: "Iowan Old Style", "Palatino Linotype", Georgia, serif;

  --paper: light-dark(#f6f3ea, #0c1a24);
  --face: light-dark(#fff, #152836);
  --ink: light-dark(#12293a, #e6eef3);
  --faint-ink: light-dark(#566876, #9db0bd);
  --navy: #0f2f44;
  --kept: light-dark(#0c7a70, #4cc3b4);
  --discarded: light-dark(#b9491f, #f0936b);
  --unrecorded: light-dark(#456a8c, #8fb2d1);
  --counted: light-dark(#8a6100, #f2c14e);
  --unidentified: light-dark(#6c737a, #97a1aa);
}

/* Whatever has a fate takes its color from --tone. */
.fate-kept { --tone: var(--kept) }
.fate-discarded { --tone: var(--discarded) }
.fate-unrecorded { --tone: var(--unrecorded) }
