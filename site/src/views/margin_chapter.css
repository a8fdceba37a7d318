.late-zone {
  position: absolute;
  inset-inline: 0;
  bottom: 0;
  border-top: 1.5px solid var(--dawn);
  background: #ff35521c;
}

.late-zone span {
  position: absolute;
  bottom: 100%;
  left: 0.4rem;
  padding-bottom: 0.2rem;
  color: var(--dawn);
  font-weight: 600;
}

svg { position: absolute; inset: 0; width: 100%; height: 100% }

line {
  stroke: var(--tone);
  stroke-width: 2;
  stroke-dasharray: 3 5;
  vector-effect: non-scaling-stroke;
}
