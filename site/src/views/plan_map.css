.plan-map {
  --row-height: clamp(1.5rem, 15rem / var(--routes), 4rem);
  --heading-height: 1.3rem;
  --shade-1: light-dark(#d9ddfb, #2c3566);
  --shade-2: light-dark(#aeb7f5, #414f9f);
  --shade-3: light-dark(#7c88e6, #6170d6);
  --shade-4: light-dark(#4553c7, #939fff);
  --shade-5: light-dark(#1f2878, #d5daff);
}

.plot { padding-top: var(--heading-height) }
.route-name { display: flex; align-items: center; gap: 0.5rem; padding-inline: 0.5rem }
