.menu { --gap: 0.4rem; }
h3 { margin: 0; margin-inline-end: 0.5rem; font-size: 1.15rem; }
.dish { max-width: 100%; white-space: normal; overflow-wrap: anywhere; }
.dish small { display: inline; }
