.scorecard {
  display: grid;
  grid-template-columns: repeat(4, auto);
  align-items: end;
  gap: 0 0.5rem;
  margin: 0;
  padding-top: 0.75rem;
  border-top: 1px solid #ffffff14;
  text-align: center;
}

div { display: block }
dt { color: var(--faint) }
dd { margin: 0; font: 700 1.5rem var(--font-heading) }
