.requests li > :global(svg) { font-size: 1.35rem }
.requests li > div { flex: 1 }
.requests small { white-space: normal }
.requests p { font-weight: 500 }
.requests p::first-letter { text-transform: uppercase }
