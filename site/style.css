@import "stet/look";

@palette { color: #c8510f; gray: warm }

:root {
  --radius: 8px;
  --font-size: 14px;
  --paper: light-dark(#f6f2ec, #12141a);
  --panel: light-dark(#fff, #1c1f28);
  --line: light-dark(#e6e0d6, #2f3440);
  --played: light-dark(#64708a33, #9aa6c021);
  --ink: #151b2b;
  --glow: #ffb25e;
  --good: light-dark(#1e7a4c, #62cf96);
  --caution: light-dark(#8a5a00, #f5c451);
  --caution-fill: #f7c948;
  --bad: light-dark(#c22a2a, #ff8a80);
  --bad-fill: #d63434;
}

@media screen {
  html, body { background: var(--paper) }
}

/* The bars and jerseys are backgrounds, which a printer would otherwise leave out. */
body { print-color-adjust: exact }

/* Each role has a color, which whatever has that role can use as --role. */
[data-role] { --role: #64708a }
[data-role="handler"] { --role: #2f62d0 }
[data-role="shooter"] { --role: #0b7f8c }
[data-role="stopper"] { --role: #7a4fc9 }
[data-role="rebounder"] { --role: #3d7d3a }
[data-role="protector"] { --role: #3d4f73 }

.panel {
  min-width: 0;
  padding: 1rem;
  border: 1px solid var(--line);
  border-radius: 12px;
  background: var(--panel);
}

.panel h2 { margin: 0; font-size: 1.05rem }
.panel tr { --row-background: var(--panel) }

/* Paper can't be scrolled, so the chart and the tables have to fit across the sheet. */
@media print {
  :root { --font-size: 12px; font-size: 12px }
  .panel tr { break-inside: avoid }
  .panel :is(th, td) { padding-inline: 0.3rem; white-space: normal }
  .panel .pin-first thead th:not(:first-child) { height: auto; writing-mode: vertical-rl }
}
