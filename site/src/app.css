main {
  display: grid;
  grid-template-columns: minmax(0, 1fr);
  gap: 14px;
  max-width: 1240px;
  margin: 0 auto;
  padding: 14px clamp(10px, 2vw, 24px) 48px;
}

@media (width >= 1000px) {
  main { grid-template-columns: minmax(0, 1fr) 350px }
  main > :global(.coach) { grid-area: 2 / 2 }
}

header { grid-column: 1 / -1; display: flex; flex-wrap: wrap; align-items: center; justify-content: space-between; gap: 8px 24px }
h1 { margin: 0; font-size: 1.7rem; font-weight: 600; letter-spacing: 0 }
h1 em { color: var(--brass); font-weight: 400 }
