.entries {
  display: grid;
  grid-template-columns: auto auto 1fr 1fr minmax(3.5rem, 0.9fr);
  align-items: center;
  gap: 0.4rem 0.75rem;
  text-align: end;
}
.entries > :nth-child(5n + 1) { text-align: start; white-space: nowrap }
input { width: 100%; min-width: 0; text-align: end }
