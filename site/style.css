@import "stet/look";

@palette { color: #e6a52e; gray: warm }

:root {
  --font-heading: "Iowan Old Style", "Palatino Linotype", Palatino, Georgia, serif;
  --panel: #221a18;
  --cream: #f5ead2;
  --faded: #c2b09a;
  --saffron: #f2bb4b;
  --good: #b5e07a;
  --bad: #ffab9c;
  --rule: #ffffff1f;
}

body { background: var(--panel) }

/* The frame: the printing table on the left, and a panel down the right. */

main {
  display: grid;
  grid-template:
    "table header" auto
    "table order" auto
    "table tray" minmax(0, 1fr)
    "tools tray" auto / minmax(0, 1fr) 22rem;
  height: 100dvh;
  min-height: 36rem;
  color: var(--cream);
  background: var(--panel);
}

main > header { grid-area: header; padding: 1.25rem 1.25rem 1rem }

h1 { font-size: 2.3rem; line-height: 1; color: var(--saffron) }
h1 span { display: block; margin-top: 0.3rem; font-size: 1.25rem; font-style: italic; font-weight: 400; color: var(--cream) }
h2 { font-size: 1.25rem }
h2 small { font: 400 0.85rem var(--font-sans); color: var(--faded) }

.toasts { --toasts-inset: auto 1rem 1rem auto }

/* The table, and the cloth on it, which is as large as will fit. */

.table {
  grid-area: table;
  display: grid;
  place-items: center;
  container-type: size;
  background:
    repeating-linear-gradient(0deg, #0000 0 2px, #00000014 2px 4px),
    repeating-linear-gradient(90deg, #0000 0 2px, #00000014 2px 4px),
    radial-gradient(#65503f, #362923);
}

.spread { position: relative; width: min(100cqw - 3rem, (100cqh - 3rem) * var(--ratio)) }

#cloth {
  display: block;
  width: 100%;
  height: auto;
  aspect-ratio: var(--ratio);
  box-shadow: 0 2px 3px #0008, 0 12px 36px #0007;
  touch-action: none;
}

/* The tray. */

.tray { grid-area: tray; padding: 1rem 1.25rem; border-top: 1px solid var(--rule); overflow-y: auto }
.blocks { display: flex; flex-wrap: wrap; gap: 0.8rem 0.9rem; margin-block: 0.75rem }
.blocks button { display: grid; flex: none; justify-items: center; gap: 0.3rem; width: auto; padding: 0; font-size: 0.8rem; background: none; user-select: none }
.blocks b { margin-left: 0.35em; font-size: 0.95rem; color: var(--saffron) }
.face { width: auto; max-width: none; height: 5rem; border-radius: 4px; box-shadow: 0 4px 0 #402513, 0 7px 8px #0009; transition: translate 0.12s }
.blocks button:hover .face { translate: 0 -3px }

/* The toolbar. Its arrows turn to point along the side that's being worked on. */

.toolbar { grid-area: tools; display: flex; justify-content: center; padding: 0.4rem }
.toolbar > div { display: flex; padding-inline: 0.5rem }
.toolbar > div + div { border-left: 1px solid var(--rule) }
.toolbar button { flex-direction: column; gap: 0.15rem; height: 3.2rem; padding: 0 0.65rem; font-size: 0.75rem }
.toolbar svg { width: 1.25rem; height: 1.25rem }
.along-right :is(.tool-back, .tool-forward) svg { rotate: -90deg }
.along-top :is(.tool-back, .tool-forward) svg { rotate: 180deg }
.along-left :is(.tool-back, .tool-forward) svg { rotate: 90deg }
