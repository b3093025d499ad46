.budget-row {
  grid-template-columns: minmax(0, 1.7fr) repeat(3, minmax(0, 1fr));
  align-items: start;
  gap: 1rem 2rem;
}

.budget {
  display: grid;
  grid-template-columns: 7rem minmax(0, 1fr);
  align-items: center;
  gap: 0.15rem 1rem;
}

.budget label { font-weight: 600 }
.budget label,
.budget small { grid-column: 1 / -1 }

#budget { font-size: 1.2rem; font-weight: 700 }

@media (max-width: 62rem) {
  .budget-row { grid-template-columns: repeat(auto-fit, minmax(8.5rem, 1fr)); column-gap: 1rem }
  .budget { grid-column: 1 / -1 }
}
