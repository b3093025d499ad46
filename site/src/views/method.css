.method {
  display: grid;
  grid-template-columns: repeat(auto-fit, minmax(min(17rem, 100%), 1fr));
  gap: 1rem 2.5rem;
}

p { margin: 0; color: var(--muted-foreground) }
b { color: var(--foreground) }
