@import "stet/look";

@palette { color: #27457a; gray: warm; buttons: ink }

:root {
  --font-heading: "Iowan Old Style", Palatino, Georgia, "Liberation Serif", serif;
  --paper: #fcfaf4;
  --ink: #12151c;
  --sky: linear-gradient(#b4d0ee, #dceaf5 45%, #f3f1ea 80%, #fbeedb);
}

body { background: var(--paper) }
h2 { margin: 0; font: 500 1.6rem var(--font-heading) }

/* The first screen has the title and the controls down one side, and the sky beside them. */
.observatory {
  display: grid;
  grid-template: "title stage" auto "controls stage" 1fr / 21rem minmax(0, 1fr);
  min-height: 100dvh;
  border-bottom: 1px solid var(--border);

  > header { grid-area: title; padding: 1.25rem 1.5rem 1rem }
  > header p { margin: 0.25rem 0 0; color: var(--muted-foreground) }
  h1 { font-size: 2.2rem; font-weight: 500; line-height: 1.1 }
}

.controls {
  grid-area: controls;
  padding: 0 1.5rem;

  section { display: grid; gap: 0.6rem; padding: 1rem 0; border-top: 1px solid var(--border) }
  p { margin: 0 }
  label { font-weight: 600 }
  a { white-space: nowrap }
  small { color: var(--muted-foreground) }
}

.slider {
  display: grid;
  grid-template-columns: 1fr auto;
  align-items: baseline;
  gap: 0.25rem;

  b { font: 1.5rem / 1.2 var(--font-heading) }
  input, small { grid-column: 1 / -1 }
  input { width: 100%; accent-color: var(--ink) }
}

.burst {
  display: grid;
  grid-template-columns: 1fr 8rem;
  align-items: center;
  gap: 0.25rem;

  input { text-align: end }

  /* The note always takes the same room, or a click that leaves the field could miss its button. */
  small { grid-column: 1 / -1; min-height: 2lh }
}

#marks { min-height: 3lh }
.log-choice { display: grid; grid-template-columns: minmax(0, 1fr) auto; gap: 0.5rem }

/* Each row shares out its own width, since the longest name and the longest figure don't both fit. */
.outcome {
  margin: 0;
  padding: 0.65rem 0.75rem;
  border-radius: var(--radius);
  background: #f2eee2;
  font-size: 0.8125rem;

  dt { float: left; color: #55534d }
  dd { margin: 0; font-weight: 600; text-align: end }
  dd:not(:last-child) { margin-bottom: 0.25rem }
}

/* The place has a line to itself, so that a change of tolerance doesn't move that slider. */
#real-landing {
  padding-inline-start: 0.6rem;
  border-inline-start: 2px dashed #d6341f;
  font-size: 0.8125rem;

  b { display: block; color: #b02815; font-weight: 600 }
}

.stage {
  grid-area: stage;
  position: sticky;
  top: 0;
  height: max(100dvh, 26rem);
  display: grid;
  grid-template: "scene profile" 1fr "toolbar profile" auto / minmax(0, 1fr) clamp(12.5rem, 15vw, 17rem);
  background: var(--sky);
}

/* A finger turns the sky sideways, and still scrolls the page up and down. */
.scene {
  grid-area: scene;
  position: relative;
  cursor: grab;
  touch-action: pan-y pinch-zoom;
  user-select: none;
  outline-offset: -3px;
}

canvas { position: absolute; inset: 0; width: 100%; height: 100% }

.dropping { outline: 3px dashed var(--primary); outline-offset: -3px }

/* On a narrow screen the controls go right under the sky, and the chart after them. */
@media (max-width: 60rem) {
  .observatory {
    grid-template:
      "title" auto
      "scene" clamp(20rem, 58svh, 44rem)
      "toolbar" auto
      "controls" auto
      "profile" 30rem
      / minmax(0, 1fr);
  }

  .stage { display: contents }
  .scene { background: var(--sky) }
}

/* On a phone the table of layers closes up and wraps, so that it needn't scroll sideways. */
@media (max-width: 42rem) {
  .data-table.layers {
    th, td { padding-inline: 0.25rem; font-size: 0.8125rem; white-space: normal }
    th button { height: auto; margin: 0; padding-inline: 0 }
    th button { font-size: inherit; text-align: inherit; white-space: inherit }
    th:not([aria-sort$="ending"]) svg { display: none }
  }
}
