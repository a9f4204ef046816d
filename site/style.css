@import "stet/look";

@palette { color: #8f2f57; gray: warm }

:root {
  --font-heading: "Iowan Old Style", "Palatino Linotype", Palatino, Georgia, serif;
  --radius: 10px;
  --parchment: #f3e9d2;
  --paper: #fffbf0;
  --rule: #e0d1ae;
  --ink: #3b2a1e;
  --faded-ink: #6f5b46;
  --onion: #8f2f57;
  --second-cart: #1d3f73;
  --right: #2f6b35;
  --best-route: #4fae7b;
  --wrong: #b3341c;
}

/* Stet's look and its widgets take their colors from these. */
:root, .light {
  --background: var(--parchment);
  --foreground: var(--ink);
  --card: var(--paper);
  --popover: var(--paper);
  --border: var(--rule);
  --secondary: var(--parchment);
  --muted: var(--parchment);
  --muted-foreground: var(--faded-ink);
  --accent: var(--parchment);
}

/* Each village has one color, for its roofs and wherever it's named. */
.village-0 { --village: #b8452f }
.village-1 { --village: #33689e }
.village-2 { --village: #96690a }
.village-3 { --village: #24776b }
.village-4 { --village: #7550a3 }
.village-5 { --village: #b53f7a }
.village-6 { --village: #535f6e }

.panel {
  --background: var(--paper);
  background: var(--paper);
  border: 1px solid var(--rule);
  border-radius: 14px;
  box-shadow: 0 2px 0 var(--rule);
  min-width: 0;
}

.village-name { color: var(--village); font-family: var(--font-heading); font-weight: bold }

.panel:focus { outline: none }
.padded { padding: 12px 16px 14px }
.panel > header { display: flex; flex-wrap: wrap; align-items: baseline; justify-content: space-between; gap: 0 12px }
.panel h2 { margin: 0; font: bold 1.3rem/1.4 var(--font-heading) }
.panel > header p { margin: 0; color: var(--faded-ink) }

.news { margin: 0; padding: 8px 12px; border-radius: 8px; background: var(--parchment); text-align: center }
.news strong { color: var(--onion); font-weight: bold }

/* A row in the yard that has the loaded cart, and then its controls or its news. */
.cart-strip { display: flex; flex-flow: row wrap; align-items: center; gap: 8px 14px; max-width: none }
.cart-strip button { flex: 1 0 auto; align-self: center; margin: 0 }
.cart-strip .news { flex: 20 1 12rem }

.fits { color: var(--right) }
.misfits { color: var(--wrong) }
