.help { width: min(44rem, 100vw - 24px) }
h2 { outline: none }
h3 { margin: 14px 0 4px; font-size: 1rem }
p { margin: 0; color: inherit }
p + p { margin-top: 6px }

.urges { display: grid; grid-template-columns: auto 1fr; align-items: center; gap: 6px 12px; margin: 0 }
.urges dd { margin: 0 }
.urges dt { padding: 1px 10px; border-radius: 12px; color: var(--soil); font-weight: 700; text-align: center }

.bolt { background: var(--bolt) }
.dive { background: var(--dive) }
.climb { background: var(--climb) }
.wide-only { margin-top: 14px }
