figure {
  grid-area: profile;
  display: grid;
  grid-template-rows: auto 1fr;
  margin: 0.5rem;
  border-radius: 0.75rem;
  background: rgb(255 255 255 / 0.6);
}

figcaption { display: grid; margin: 0; padding: 0.75rem 0.75rem 0; line-height: 1.3 }
figcaption b { font: 1.15rem var(--font-heading); color: var(--ink) }
.chart { position: relative; cursor: crosshair }
.highlight { position: absolute; inset-inline: 50px 12px; outline: 2px solid; pointer-events: none }

#layer-card {
  grid-area: scene;
  place-self: start center;
  display: flex;
  flex-wrap: wrap;
  justify-content: center;
  gap: 0 0.75rem;
  z-index: 1;
  margin: 0.75rem;
  padding: 0.4rem 0.75rem;
  border-radius: 0.75rem;
  font-size: 0.8125rem;
  color: #2c3a55;
  pointer-events: none;
}

#layer-card:has(b) { background: rgb(255 255 255 / 0.85); color: var(--ink) }
p { margin: 0 }

/* Here the chart is far from the sky, so a layer is described beside the chart. */
@media (max-width: 60rem) {
  #layer-card:has(b) { grid-area: profile; justify-self: stretch; background: white }
}
