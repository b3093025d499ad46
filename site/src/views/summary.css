.summary {
  display: grid;
  gap: 0.7rem;
}

.outcomes {
  display: grid;
  grid-template-columns: repeat(4, 1fr);
  gap: 0.75rem 1.5rem;
}

.split-bar {
  display: flex;
  gap: 2px;
  height: 0.55rem;
  border-radius: 1rem;
  overflow: hidden;
}

.split-bar span { background: var(--paint) }

@media (max-width: 44rem) {
  .outcomes { grid-template-columns: 1fr 1fr }
}
