header { display: flex; align-items: center; height: 2.75rem; border-bottom: 1px solid var(--rule); }

p {
  margin: 0 auto 0 0;
  font-size: 0.75rem;
  font-weight: 700;
  letter-spacing: 0.1em;
  text-transform: uppercase;
}
