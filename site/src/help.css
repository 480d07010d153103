.rules {
  display: grid;
  grid-template-columns: repeat(auto-fit, minmax(min(19rem, 100%), 1fr));
  gap: 0.75rem 1.75rem;
  font-size: 0.92rem;
}
h3 { margin: 0 0 0.3rem; font: 700 1.15rem var(--font-heading) }
p { margin: 0 0 0.5rem }
.thrust { color: light-dark(#b23a12, #ff9d78) }
.weight { color: light-dark(#2569a8, #8cc4f7) }
.keys { display: block; columns: 14rem; column-gap: 1.75rem; font-size: 0.92rem }

.diagram {
  width: 100%;
  max-height: 13rem;
  border-radius: 0.6rem;
  background: linear-gradient(var(--sky), var(--horizon));
}
