.toolbar {
  grid-area: toolbar;
  display: flex;
  flex-wrap: wrap;
  align-items: center;
  justify-content: center;
  gap: 0.25rem 0.75rem;
  padding: 0.25rem 1rem 0.6rem;
}

input { flex: 1 1 6rem; width: auto }
#arrived { min-width: 9.5rem; font-size: 0.8125rem; font-variant-numeric: tabular-nums }
