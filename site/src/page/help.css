h2 { font-family: var(--font-heading); outline: none; }
p { color: inherit; }
.legend { margin: 0 0 1rem; padding: 0; list-style: none; }
.legend li::before { content: "●"; margin-right: 0.5em; color: var(--tone); }

/* The three tones that the census also uses are in style.css. */
.hungry { --tone: #f0a0d0; }
.empty-beak { --tone: #a98ad1; }
.strangler { --tone: #4fd0c0; }
.mark { --tone: #9bf04a; }
