@import "stet/look";

@palette { color: #cf3a12; gray: neutral; buttons: ink }

/* The page is printed in grays and one spot color, which is kept for what needs attention. */
:root {
  --paper: var(--background);
  --ink: var(--foreground);
  --gray: var(--muted-foreground);
  --faint: light-dark(#a8a8a8, #6c6c6c);
  --rule: light-dark(#d9d9d9, #3a3a3a);
  --road: light-dark(#e6e6e6, #303030);
  --road-closed: light-dark(#f7f7f7, #1c1c1c);
  --spot: light-dark(#cf3a12, #ff8259);
  --radius: 4px;
  --font-sans: "Helvetica Neue", Helvetica, Arial, "Liberation Sans", sans-serif;
  --font-serif: Georgia, "Times New Roman", "Liberation Serif", serif;
}

h2 { font-size: 1rem; font-weight: 700; }
.spot { color: var(--spot); }
