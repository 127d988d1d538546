.on-floor { display: grid; gap: 0.6rem; align-content: start }
h2 { display: flex; align-items: center; justify-content: space-between }

.clock {
  padding: 0.1rem 0.5rem;
  border-radius: 5px;
  background: var(--ink);
  color: var(--glow);
  font-family: ui-monospace, monospace;
  font-size: 0.95rem;
}

.court {
  position: relative;
  overflow: hidden;
  border-radius: 8px;
  background:
    repeating-linear-gradient(90deg, #0000 0 11px, #00000009 11px 12px, #ffffff12 12px 23px, #00000009 23px 24px),
    light-dark(#f0d3a4, #4a3722);
}

svg { display: block; width: 100%; fill: none; stroke: light-dark(#fff, #fff4); stroke-width: 0.35 }
.paint { fill: #f0833040 }
ul { margin: 0; padding: 0; list-style: none }

li {
  position: absolute;
  display: grid;
  justify-items: center;
  line-height: 1.25;
  translate: -50% -1.1rem;
  white-space: nowrap;
}

li :global(.jersey), .vacant { width: 2rem; height: 2rem; font-size: 0.9rem }
li :global(.jersey) { box-shadow: 0 0 0 2px #fff, 0 2px 5px #0006 }

.vacant {
  display: grid;
  place-items: center;
  border: 2px dashed var(--bad);
  border-radius: 50%;
  color: var(--bad);
  font-weight: 700;
}

b { max-width: 5.2rem; margin-top: 2px; overflow: hidden; font-size: 0.8rem; text-overflow: ellipsis }
small { max-width: 5.2rem; color: inherit; font-size: 0.68rem; text-align: center; white-space: normal; width: max-content }
.lacking { max-width: 4.3rem; padding: 0 4px; border-radius: 4px; background: var(--caution-fill); color: var(--ink); font-weight: 700 }
p { margin: 0; font-size: 0.78rem }
