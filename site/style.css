@import "stet/look";

@palette { color: #3d9bff }

/* Yellow is always electricity, green a bus that's ready, and red one that's short. */
:root {
  --power: #ffc83d;
  --ready: #3ddc9f;
  --short: #ff7d89;
  --advice: #b79bff;
  --highlight: #6cc7ff;
  --ground: #141c2e;
  --tarmac: #273149;
  --panel: light-dark(white, #101727);
  --font-size: 15px;

  /* The page is always dark on screen. The light colors are for paper. */
  --background: light-dark(white, #0b1120);
  --card: light-dark(white, #101727);
  --popover: light-dark(white, #161f33);
  --muted: light-dark(#eef1f7, #19233a);
  --secondary: light-dark(#eef1f7, #1f2a44);
  --accent: light-dark(#eef1f7, #232f4d);
  --border: light-dark(#eef1f7, #243050);
}

html, body { background: #090e19 }

.app { max-width: 110rem; margin: 0 auto; padding: 0 1rem 2rem; background: none }

.top { display: flex; flex-wrap: wrap; align-items: center; gap: 0.25rem; padding: 0.6rem 0 }
.top h1 { display: flex; align-items: center; gap: 0.5rem; margin: 0 auto 0 0; font-size: 1.1rem }
.top h1 svg { color: var(--power) }

main { display: grid; grid-template-columns: minmax(0, 1fr) 22rem; gap: 0.75rem }
.details { grid-column: 1 / -1 }

/* The findings change as a piece is dragged, so they mustn't change the size of the plan. */
aside { display: flex; flex-direction: column; gap: 0.75rem; contain: size; overflow-y: auto }
aside > :last-child { flex-grow: 1 }

.panel {
  display: flex;
  flex-direction: column;
  gap: 0.7rem;
  min-width: 0;
  padding: 0.9rem;
  border: 1px solid #1f2940;
  border-radius: 12px;
  background: var(--panel);
  outline: none;
}
.panel h2, .panel p { margin: 0 }
.panel h2 { font-size: 1rem }

.toolbar { display: flex; flex-wrap: wrap; align-items: center; gap: 0.5rem 1.5rem }

label.compact { width: 5.6rem; gap: 0.15rem; color: var(--muted-foreground); font-size: 0.78rem }
label.compact.wide { width: 10.5rem }
label.compact .input { padding-inline-end: 0.55rem }
label.compact :is(input, select) { min-width: 0; width: 100%; color: var(--foreground) }

@media (max-width: 60rem) {
  .app { padding-inline: 0.5rem }
  main { grid-template-columns: minmax(0, 1fr) }
  aside { contain: none }
}
