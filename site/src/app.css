main {
  display: grid;
  grid-template-columns: minmax(0, 1fr);
  gap: 14px;
  max-width: 1240px;
  margin: 0 auto;
  padding: 14px clamp(10px, 2vw, 24px) 48px;
}

@media (width >= 1000px) {
  main { grid-template-columns: minmax(0, 1fr) 350px }
  main > :global(.coach) { grid-area: 2 / 2 }
}

/* A phone on its side has no room for a drill's line under the drum, so it goes beside it. */
@media (width >= 560px) and (height < 560px) {
  main:has(> :global(.stand)) { grid-template-columns: repeat(2, minmax(0, 1fr)) }
  main > :global(.stand) { grid-area: 2 / 1 }
  main:has(> :global(.stand)) > :global(.coach) { grid-area: auto / 1 / auto / -1 }
}

/* On a small phone, the pads' gauges make way for a drill's line. */
@media (width < 560px) and (height < 660px), (height < 400px) {
  main:has(> :global(.stand)) :global(.pad svg) { display: none }
}

header { grid-column: 1 / -1; display: flex; flex-wrap: wrap; align-items: center; justify-content: space-between; gap: 8px 24px }
h1 { margin: 0; font-size: 1.7rem; font-weight: 600; letter-spacing: 0 }
h1 em { color: var(--brass); font-weight: 400 }
