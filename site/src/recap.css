ol { margin: 8px -8px 0 0; padding: 0 8px 0 0; list-style: none }
li { position: relative; display: grid; grid-template-columns: 1fr auto; gap: 3px 6px; margin: 0; padding: 9px 0; border-top: 1px solid #efe0c6 }
header { grid-column: 1 / -1; display: flex; align-items: baseline; gap: 4px }
b { flex: 1 }
p { margin: 0; color: #5d4a48 }

@media (width >= 960px) {
  ol { max-height: max(16rem, 100dvh - 344px); overflow-y: auto }
}
