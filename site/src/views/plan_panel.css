.budget-row {
  grid-template-columns: repeat(3, minmax(0, 1fr));
  align-items: start;
  gap: 1rem 2rem;
}

.budget {
  display: flex;
  flex-wrap: wrap;
  align-items: center;
  gap: 0.15rem 1rem;
}

.budget label { font-weight: 600 }
.budget label,
.budget small { width: 100% }
.budget [type="range"] { flex: 1 1 6rem; min-width: 0 }

/* The field has room for 1,000,000,000, and grows if a budget is written at greater length. */
#budget {
  field-sizing: content;
  width: auto;
  min-width: calc(13ch + 1.5rem);
  max-width: 100%;
  font-size: 1.2rem;
  font-weight: 700;
}

@media (max-width: 62rem) {
  .budget-row { grid-template-columns: repeat(auto-fit, minmax(8.5rem, 1fr)); column-gap: 1rem }
  .budget { grid-column: 1 / -1 }
}
