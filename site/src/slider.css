.slider { container-type: inline-size; display: grid; grid-template-columns: auto 1fr; align-items: center; gap: 0; margin: 0; font-size: var(--slider-text-size) }
.slider input { grid-column: 1 / -1; width: 100%; height: var(--slider-height); min-height: 0; margin: 0 }

/* A second line would move the buttons, so a reading that's short of room gets smaller. */
.reading {
  overflow: hidden;
  color: var(--muted-foreground);
  font-size: min(1em, 7.9cqi);
  font-weight: 400;
  font-variant-numeric: tabular-nums;
  text-align: right;
  text-overflow: ellipsis;
  white-space: nowrap;
}
