h2 { font-family: var(--font-heading); outline: none; }
p { color: inherit; }
.legend { margin: 0 0 1rem; padding: 0; list-style: none; }
.legend li::before { content: "●"; margin-right: 0.5em; color: var(--tone); }
.amber { --tone: #ffbb55; }
.blue { --tone: #5ccbf2; }
.pink { --tone: #f0a0d0; }
.red { --tone: #ff6b78; }
.violet { --tone: #a98ad1; }
.jade { --tone: #4fd0c0; }
.lime { --tone: #9bf04a; }
