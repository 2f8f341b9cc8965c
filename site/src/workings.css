#workings {
  display: grid;
  grid-template-columns: 18rem minmax(0, 56rem);
  align-items: start;
  gap: 3rem;
  padding: 2rem 1.5rem 3rem;
}

.stack { min-width: 0 }
p { margin: 0; line-height: 1.55 }

@media (max-width: 60rem) {
  #workings { grid-template-columns: minmax(0, 1fr); gap: 2rem }
}
