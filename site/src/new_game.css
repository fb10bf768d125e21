form { gap: 10px }
h2 { margin-bottom: 10px }
.opponent { padding: 10px 12px; border: 1px solid #dfcba6; border-radius: 10px; cursor: pointer }
.opponent:has(:checked) { border-color: var(--rose); background: #fbe6e4 }
.opponent small { display: block }
p { margin: 0; color: var(--rose) }
details button { display: block; width: 100%; margin-top: 6px; white-space: normal }
details { border: 0 }
