.race { display: grid; gap: 0.85rem; }
.pair { display: grid; grid-template-columns: 1fr 1fr; gap: 0.6rem; }

.distance, .fade {
  display: grid;
  grid-template-columns: 6.3rem 1fr;
  gap: 0.6rem;
  align-items: end;
}

.segmented { display: flex; width: 100%; }
.segmented button { flex: auto; padding-inline: 0.4rem; }
