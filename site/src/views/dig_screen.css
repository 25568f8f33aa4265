.dig {
  display: grid;
  grid-template-columns: minmax(0, 34rem);
  grid-template-areas: "header" "ground" "desk";
  justify-content: center;
  gap: 0.85rem 2.5rem;
  padding: 1rem 0.75rem 2rem;
  outline: none;
}

header { grid-area: header }
.ground { grid-area: ground; container-type: inline-size }
.desk { grid-area: desk }
.ground, .desk { display: flex; flex-direction: column; gap: 0.75rem }

h1 { margin: 0.1rem 0 0.3rem; font-size: clamp(1.6rem, 3vw, 2.1rem); font-weight: 400; line-height: 1.1 }
.brief { font: 1.05rem/1.35 var(--font-serif) }

/* A drawing fills whatever room the glossary leaves, if there's enough. */
.margin { flex: 1; container-type: size }
.margin img { display: none; width: 100cqw; height: 100cqh; object-fit: contain; object-position: bottom }
@container (min-height: 6rem) {
  .margin img { display: block }
}

@media (width < 61rem), (height < 46rem) {
  .familiar { display: none }
}

/* In one column a survey's introduction goes last and its heading takes one line, so that the
   note is in view with the lot. */
@media (width < 61rem) {
  .survey { padding-top: 0.5rem }
  .survey header { display: contents }
  .survey .heading { grid-area: header; display: flex; flex-wrap: wrap; align-items: baseline; column-gap: 0.75rem }
  .survey h1 { margin: 0 }
  .survey .brief { grid-row: 4 }
}

@media (min-width: 61rem) {
  .dig {
    grid-template:
      "ground header" auto
      "ground desk" 1fr
      / minmax(27rem, min(42rem, 100dvh - 12.5rem)) minmax(28rem, 35rem);
    padding: 1.25rem 1.5rem 1rem;
  }
}
