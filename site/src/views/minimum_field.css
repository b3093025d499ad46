.minimum {
  display: flex;
  grid-column: 2 / -1;
  flex-wrap: wrap;
  align-items: center;
  gap: 0.15rem 1rem;
}

label { font-weight: 600 }
label,
#minimum-outcome { width: 100% }
select { flex: none; width: auto; font-size: 1.2rem; font-weight: 700 }
small { flex: 1 1 12rem }
p { margin: 0; font-size: 0.85rem }
.cost { font-weight: 600 }

@media (max-width: 62rem) {
  .minimum { grid-column: 1 / -1 }
}
