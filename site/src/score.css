.score { padding: 12px 14px 10px; border-radius: 16px; background: var(--panel) }
svg { display: block; width: 100% }
text { fill: currentColor; font-size: 12px; font-weight: 600; dominant-baseline: central }
.lost { color: var(--muted-foreground) }

.beat { fill: #ffffff08 }
.downbeat { fill: #ffffff14 }
.playhead { fill: #ffe68040 }
.note { fill: currentColor }
.collided, .dropped { stroke-width: 2; stroke-linecap: round }
.collided { stroke: #ffe680 }
.dropped { stroke: var(--dropped) }

.tally {
  display: flex;
  justify-content: end;
  gap: 16px;
  margin: 6px 0 0;
  color: var(--muted-foreground);
  font-size: 0.8rem;
  font-variant-numeric: tabular-nums;
}
