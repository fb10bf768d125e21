form { gap: 10px }
h2 { margin-bottom: 10px }
.opponent { padding: 10px 12px; border: 1px solid #dfcba6; border-radius: 10px; cursor: pointer }
.opponent:has(:checked) { border-color: var(--rose); background: #fbe6e4 }
.opponent small { display: block }
