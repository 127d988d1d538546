.ruler { position: relative; container-type: inline-size; border-radius: 6px 6px 0 0; background: var(--ink); color: #fff }
.ruler:has(:focus-visible) { outline: 2px solid var(--ring); outline-offset: -2px }
.periods { position: relative; height: 1.3rem }

.period {
  height: 2.5rem;
  padding: 2px 5px;
  color: var(--glow);
  font-size: 0.72rem;
  font-weight: 700;
}

.period small { margin-left: 0.3rem; color: #c3c9d9; font-size: inherit; font-weight: 400 }
.period + .period { border-left: 1px solid #fff5 }
.minutes { display: grid; grid-template-columns: repeat(40, minmax(0, 1fr)) }
.minutes span { color: #c3c9d9; font-size: 0.62rem; line-height: 1.2rem; text-align: center }
.minutes .current { border-radius: 4px 4px 0 0; background: #f08330; color: var(--ink); font-weight: 700 }

input {
  position: absolute;
  inset: 0;
  width: 100%;
  height: 100%;
  margin: 0;
  padding: 0;
  opacity: 0;
  cursor: col-resize;
}

/* With a thumb that's one minute wide, the slider's steps line up with the minutes. */

input { appearance: none }
input::-webkit-slider-thumb { width: 2.5cqw; height: 2.5rem; appearance: none }
input::-moz-range-thumb { width: 2.5cqw; height: 2.5rem; border: 0 }
