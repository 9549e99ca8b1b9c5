.toolbar { --gap: 0.15rem; }
textarea { min-height: 7rem; font-family: ui-monospace, monospace; word-break: break-all; }
