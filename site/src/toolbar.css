.tools, .actions { display: flex }
.actions { gap: 0.5rem }
.actions button:not(.primary) { background: #ffffff1c }
.actions button:not(.primary):hover { background: #ffffff30 }

@media (max-width: 700px) {
  .actions { flex-basis: 100%; flex-wrap: wrap }
  .actions button { flex: 1; padding-inline: 0.4rem }
  .actions :global(svg) { display: none }
}

@media print {
  .tools, .actions { display: none }
}
