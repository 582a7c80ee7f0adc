ul {
  display: grid;
  gap: 0.15rem;
  margin: 0.5rem 0 0;
  padding: 0;
}

li {
  display: grid;
  grid-template-columns: 0.6rem 3.3rem 1fr;
  align-items: baseline;
  gap: 0.45rem;
  margin: 0;
}

i { aspect-ratio: 1; border-radius: 50%; }
b { font-weight: 500; }
span { color: var(--muted-foreground); }
