.chart { padding: 1.25rem 0.5rem 2.4rem 4.2rem }

.plot {
  position: relative;
  height: var(--chart-height, 19rem);
  color: var(--muted-foreground);
  font-size: 0.75rem;
}

.surface { position: absolute; inset: 0 }
.can-open { cursor: pointer }

svg { position: absolute; inset: 0; width: 100%; height: 100%; overflow: visible }

path {
  fill: none;
  stroke: var(--tone);
  stroke-linecap: round;
  stroke-linejoin: round;
  vector-effect: non-scaling-stroke;
}

.dots { stroke-width: 4; opacity: 0.55 }
.dots.few { stroke-width: 7; opacity: 0.9 }
.trend { stroke-width: 2 }

.rule { position: absolute; inset-inline: 0; border-top: 1px solid var(--rule) }

.rule span {
  position: absolute;
  right: calc(100% + 0.5rem);
  translate: 0 -50%;
  white-space: nowrap;
}

.date-tick {
  position: absolute;
  top: 100%;
  padding: 0.3rem 0 0 0.25rem;
  border-left: 1px solid var(--rule);
  line-height: 1.2;
}

.readout {
  position: absolute;
  width: 13px;
  height: 13px;
  border: 2px solid #fff;
  border-radius: 50%;
  translate: -50% -50%;
  pointer-events: none;
}

.readout span {
  position: absolute;
  bottom: 1rem;
  padding: 0.15rem 0.55rem;
  border: 1px solid var(--rule);
  border-radius: 6px;
  background: var(--popover);
  color: var(--foreground);
  white-space: nowrap;
}
