.help { width: 42rem; }
.help :is(ol, h3) { margin: 0; }
