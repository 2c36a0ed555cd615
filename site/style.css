@import "stet/look";

@palette { color: #9a6bff }

:root { --font-size: 14px; --radius: 8px }

html, body, .app { background: #14121f }

/* On a phone, the page comes first and the controls follow it in one column. */
.app {
  display: flex;
  flex-direction: column;
  gap: 14px;
  max-width: min(40rem, 100svh);
  margin: 0 auto;
  padding: 12px;
}

.masthead { grid-area: masthead }
.masthead h1 { margin: 0; font: italic 500 26px/1.1 Georgia, "Times New Roman", serif }
.masthead p { margin: 6px 0 0; color: var(--muted-foreground); font-size: 13px; line-height: 1.4 }

.easel { display: contents }

#hint { min-height: 2.8em; margin: 0; font-size: 13px; line-height: 1.4 }

.tools { grid-area: tools }
.rig { grid-area: rig }
.gallery { grid-area: gallery }
.tools, .rig { display: grid; gap: 16px; align-content: start }

.panel { display: grid; grid-template-columns: minmax(0, 1fr); gap: 10px }
.panel h2 { margin: 0; color: var(--muted-foreground); font-size: 11px; font-weight: 600; letter-spacing: 0.1em; text-transform: uppercase }
.panel > label { font-size: 13px }

.segmented { display: flex; width: 100% }
.segmented > button { flex: 1 }

/* A slider has its name on the left and its value on the right. */
.slider { display: grid; grid-template-columns: 3.6em minmax(0, 1fr) 2.9em; align-items: center; gap: 8px; font-size: 13px }
.slider > * { grid-column: auto }
.slider input { width: 100%; min-width: 0; margin: 0 }
.slider .reading { color: var(--muted-foreground); text-align: end; font-variant-numeric: tabular-nums }

.swatches { display: flex; justify-content: space-between; gap: 7px; padding: 3px }
.swatch { flex: 0 1 34px; min-width: 0; min-height: 0; height: auto; aspect-ratio: 1; padding: 0; border-radius: 50% }
.swatch[aria-pressed="true"] { box-shadow: 0 0 0 2px #14121f, 0 0 0 4px white }
.swatch:focus-visible { outline-offset: 4px }
.swatch.rainbow { background: conic-gradient(#ffd23f, #4cf09a, #3dc2ff, #9a6bff, #ff4fa7, #ff7a4d, #ffd23f) }
.swatch.unchanged { border: 1px solid #8f8aa8; background: linear-gradient(135deg, transparent 46%, #8f8aa8 48% 52%, transparent 54%) }

/* On a tall screen, the page stays in sight while the controls scroll under it. */
@media (max-width: 979px) and (max-aspect-ratio: 2 / 3) {
  .app .easel .stage { position: sticky; top: 0; z-index: 1 }
  html { scroll-padding-top: min(100vw, 40rem) }
}

/* In a wide window, the page is as large as fits between two columns of controls. */
@media (min-width: 980px) {
  .app {
    display: grid;
    grid-template:
      "masthead easel rig" auto
      "tools easel rig" auto
      "gallery easel rig" 1fr
      / 240px minmax(0, max(420px, 100dvh - 112px)) 264px;
    justify-content: center;
    gap: 20px 24px;
    max-width: none;
    padding: 16px 20px 4px;
  }

  .easel { position: sticky; top: 16px; display: grid; grid-area: easel; gap: 10px; align-self: start }
}
