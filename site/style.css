@import "stet/look";
@import "./layouts.css";

@palette { color: #ffc93c }

/* Each view's own styles are beside it in src/. */
:root {
  --ink: #1b0e30;
  --plum: #35235c;
  --cream: #fff4dc;
  --gold: #ffc93c;
  --pink: #ff7eb0;
  --red: #ff4557;
  --lilac: #c3b8ee;
  --radius: 12px;
  --font-sans: ui-rounded, "Arial Rounded MT Bold", "Trebuchet MS", system-ui, sans-serif;
  --font-heading: var(--font-sans);
}

body { background: var(--ink); color: var(--cream); }
