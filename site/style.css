@import "stet/look";

@palette { color: #2f5d8a; gray: warm; buttons: ink }

/* Gold is always the favorite and blue a challenger. Green and red are kept for findings. */
:root {
  --font-heading: "Iowan Old Style", Charter, "Palatino Linotype", Georgia, "Liberation Serif", serif;
  --font-size: 15px;
  --paper: light-dark(#f7f3ea, #181613);
  --tray: light-dark(#eee8db, #201d19);
  --sheet: light-dark(#fffefb, #2b2722);
  --rule: light-dark(#ddd4c2, #443e36);
  --soft-ink: light-dark(#665d50, #b5ab9c);
  --favorite: light-dark(#b07d10, #e2b44c);
  --favorite-text: light-dark(#7d5806, #e2b44c);
  --favorite-wash: light-dark(#fcf3d7, #382f1b);
  --challenger: light-dark(#2f5d8a, #8ab6e3);
  --good: light-dark(#1f7042, #74cf98);
  --bad: light-dark(#ab3a2b, #f0917f);
}

html, body { background: var(--paper) }
:root:has(:modal) { overflow: hidden }

.page {
  display: grid;
  grid-template-columns: minmax(0, 1fr);
  gap: 1.25rem;
  max-width: 96rem;
  margin-inline: auto;
  padding: 1.25rem clamp(0.75rem, 2.5vw, 2rem) 3rem;
}

.headline {
  font: 600 1.2rem/1.25 var(--font-heading);
  overflow-wrap: anywhere;
}

.eyebrow {
  color: var(--soft-ink);
  font: 600 0.75rem/1.4 var(--font-sans);
  letter-spacing: 0.08em;
  text-transform: uppercase;
}

.note { color: var(--soft-ink); font-size: 0.85rem; line-height: 1.4 }

.letter {
  display: inline-grid;
  flex: none;
  place-items: center;
  min-width: 1.5rem;
  height: 1.5rem;
  padding-inline: 0.25rem;
  border: 1px solid var(--rule);
  border-radius: 0.35rem;
  color: var(--soft-ink);
  font: 700 0.8rem/1 var(--font-sans);
}

.letter.favorite { border-color: transparent; background: #e2b44c; color: #2b2108 }
.letter.challenger { border-color: transparent; background: var(--challenger); color: var(--sheet) }

dialog hgroup { display: grid; gap: 0.2rem }
dialog hgroup > * { margin: 0 }
dialog .headline { font-size: 1.55rem }

/* Toasts stay above a dialog, and on the right they'd cover its buttons. */
.toasts { --toasts-inset: auto auto 1rem 1rem }
