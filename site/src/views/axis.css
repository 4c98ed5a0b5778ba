/* The axis's line is --axis-offset from the top of its row, which is where the threads meet it. */
.axis { position: relative; }

.axis-name {
  display: flex;
  align-items: center;
  justify-content: space-between;
  height: calc(var(--axis-offset) - 0.8rem);
  font-size: 0.82rem;
}

.axis-name b, .axis-ticks span {
  padding-inline: 0.2rem;
  border-radius: 0.25rem;
  background: color-mix(in srgb, var(--card) 88%, transparent);
}

.range {
  display: flex;
  gap: 0.2rem;
  align-items: center;
  flex: none;
  width: auto;
  max-width: 65%;
  min-height: 0;
  padding: 0.05rem 0.3rem 0.05rem 0.55rem;
  border-radius: 1rem;
  background: var(--foreground);
  color: var(--card);
  font-size: 0.75rem;
  font-weight: 600;
}

/* The setting's name gives way to a brush's numbers. A name after one is still cut short. */
.starts-whole { max-width: 100%; line-height: 1.2; }
.ends-whole span { white-space: normal; }

.track {
  position: relative;
  height: 1.6rem;
  cursor: crosshair;
  touch-action: pan-y;
  background: linear-gradient(var(--foreground) 0 0) center / 100% 1.5px no-repeat;
}

.window {
  position: absolute;
  inset-block: 0.2rem;
  border-block: 1.5px solid var(--foreground);
  background: color-mix(in srgb, var(--foreground) 10%, transparent);
  cursor: grab;
}

/* Only the slider's thumbs take the pointer, so that a drag anywhere else reaches the track. */
.thumbs {
  --thumb-width: 12px;
  position: absolute;
  inset-inline: -12px;
  top: calc(var(--axis-offset) - 0.8rem);
  width: auto;
  height: 1.6rem;
  min-height: 0;
  pointer-events: none;
}

.thumbs :global(input) {
  appearance: none;
  height: 100%;
  min-height: 0;
  margin-block: 0;
  background: none;
}

.thumbs :global(input)::-webkit-slider-runnable-track { height: 1.2rem; background: none; }
.thumbs :global(input)::-moz-range-track { background: none; }
.thumbs :global(input)::-moz-range-progress { background: none; }

.thumbs :global(input)::-webkit-slider-thumb {
  appearance: none;
  box-sizing: border-box;
  width: 12px;
  height: 1.2rem;
  margin: 0;
  border: 1.5px solid var(--foreground);
  border-radius: 4px;
  background: var(--thumb-color);
  box-shadow: none;
  pointer-events: auto;
  cursor: ew-resize;
}

.thumbs :global(input)::-moz-range-thumb {
  box-sizing: border-box;
  width: 12px;
  height: 1.2rem;
  border: 1.5px solid var(--foreground);
  border-radius: 4px;
  background: var(--thumb-color);
  pointer-events: auto;
  cursor: ew-resize;
}

.axis { --thumb-color: var(--card); }
.narrowed { --thumb-color: var(--foreground); }

.axis-ticks, .lane {
  position: relative;
  height: 1.05rem;
  font-size: 0.7rem;
  line-height: 1rem;
  pointer-events: none;
}


/* A label keeps a pixel from its neighbors, and can hang over the axis's end as far as the panel's. */
.axis-ticks span {
  position: absolute;
  top: 0;
  max-width: min(var(--room) - 1px, 2 * var(--to-edge) + 3rem);
  translate: -50% 0;
}

.lane { margin-top: 2px; }

/* Its width is that of the steps that it marks, so its words have to fit that. */
.blind-spot {
  position: absolute;
  display: flex;
  justify-content: center;
  gap: 0.2em;
  border: 1px dashed var(--ink);
  border-radius: 0.25rem;
  background: var(--hatch), var(--card);
  color: var(--ink);
  font-weight: 650;
  font-size: 0.64rem;
  letter-spacing: -0.02em;
  line-height: 0.95rem;
}

/* A name gives way to its count, down to its first letter. */
.count { flex: none; max-width: calc(100% - 1.6em); }
