.toolbar { --gap: 0.15rem; }
#earlier-heading { display: block; padding: 0.25rem 0.5rem; }
textarea { min-height: 7rem; font-family: ui-monospace, monospace; word-break: break-all; }

@media (max-width: 52rem) {
  .toolbar > :global(button) { height: 2.2rem; min-height: 0; padding-inline: 0.55rem; font-size: 0.875rem; }
}
