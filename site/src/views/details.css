.diet {
  padding: 1px 8px;
  border-radius: 99px;
  background: color-mix(in oklab, var(--diet) 14%, transparent);
  font-size: .8125rem;
  font-weight: 600;
  color: var(--diet);
  white-space: nowrap;
}
