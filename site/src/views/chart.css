.chart {
  position: relative;
  flex: 1;
  min-height: 15rem;
  margin: 0.75rem 0.75rem 1.4rem 3.2rem;
}

.chart > svg {
  position: absolute;
  width: 100%;
  height: 100%;
  overflow: visible;
  cursor: crosshair;
}

text { fill: var(--muted-foreground); font-size: 0.75rem }
.rate-tick { text-anchor: end }
.time-tick { text-anchor: middle }
.rule { stroke: var(--border) }
.selected-band { fill: var(--forward); opacity: 0.1 }

path { fill: none; stroke-linejoin: round; vector-effect: non-scaling-stroke }
path.forward { stroke: var(--forward); stroke-width: 2.5 }
path.zero { stroke: var(--zero); stroke-width: 1.5 }
path.earlier { stroke: var(--muted-foreground); stroke-width: 1.5; stroke-dasharray: 2 3 }
.node { fill: var(--card); stroke: var(--zero); stroke-width: 1.5 }

.probe-line { stroke: var(--typed); opacity: 0.6 }
.probe-dot { fill: var(--typed) }

.flagpole { stroke: var(--warning-mark); stroke-dasharray: 3 3 }
.flagged { fill: var(--warning-mark); stroke: var(--card); stroke-width: 1.5 }
.flag { fill: var(--warning); font-weight: 600 }
.flag.leftward { text-anchor: end }

.legend {
  display: flex;
  flex-wrap: wrap;
  gap: 0.1rem 1rem;
  margin: 0;
  padding: 0;
  color: var(--muted-foreground);
  font-size: 0.78rem;
  list-style: none;
}

.legend li { display: flex; align-items: center; gap: 0.4rem; margin: 0 }
.legend li::before { content: ""; width: 1.1rem; border-top: 2px dotted }
.legend .forward::before { border-top: 3px solid var(--forward) }
.legend .zero::before { border-top: 2px solid var(--zero) }
