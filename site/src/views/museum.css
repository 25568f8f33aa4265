.museum { display: grid; gap: 2rem; max-width: 76rem; margin: 0 auto; padding: 2rem 1rem 4rem }

header { text-align: center }
h1 { margin: 0.2rem 0; font-size: clamp(1.8rem, 5vw, 2.6rem); font-weight: 400 }
.lead { font: 1.1rem/1.35 var(--font-serif) }

.gallery {
  display: grid;
  grid-template-columns: repeat(auto-fill, minmax(min(10rem, 40vw), 1fr));
  gap: 1.5rem;
  margin: 0;
  padding: 0;
  list-style: none;
}
.gallery li { margin: 0 }
.gallery a { display: grid; gap: 0.1rem; color: inherit; text-align: center; text-decoration: none }
cite { font: 1.05rem/1.2 var(--font-serif) }

.miniature { width: 100%; margin-bottom: 0.5rem; transition: translate 0.15s }
/* There may be hundreds, so the browser is spared those that are out of sight. */
.surveys .miniature { aspect-ratio: 1; content-visibility: auto }
a:hover .miniature { translate: 0 -4px }
rect { fill: var(--asphalt); stroke: #f4f0e433; stroke-width: 2 }
.sand { fill: var(--sand) }

.buried { --ink: var(--muted-foreground) }
.buried .miniature { border: 7px solid var(--soil); border-radius: 8px }
.restored .miniature { border: 7px ridge var(--brass); box-shadow: 0 8px 14px -4px #0008 }
.restored cite { font-style: italic; font-weight: 700 }
.restored button { display: block; width: 100%; min-height: 2.6rem; margin-top: 0.3rem; text-align: center }

.reading { display: grid; gap: 0.75rem; width: min(36rem, 100vw - 1.5rem); max-width: none; padding: 0.75rem; background: var(--paper) }
.reading button { justify-self: start }

.wing { padding-top: 2rem; border-top: 1px solid var(--rule) }
h2 { font-size: 1.8rem; font-weight: 400 }

.depths { display: flex; flex-wrap: wrap; align-items: start; justify-content: center; gap: 1rem; margin-top: -1rem }
.depths div { display: grid; gap: 0.4rem; width: 14rem; text-align: center }
.depths button {
  display: block;
  padding: 0.9rem;
  border: 1px solid var(--rule);
  border-radius: 5px;
  background: var(--paper);
  text-align: center;
  cursor: pointer;
}
.depths button:hover { border-color: var(--primary-text) }
.depths b { display: block; color: var(--primary-text); font: 700 1.25rem/1.4 var(--font-serif) }
