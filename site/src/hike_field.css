form, label { display: flex; flex-direction: row; align-items: center; gap: 6px; margin: 0 }
label { color: var(--dust); font-size: 0.85rem; font-weight: 400; white-space: nowrap }
input, button { height: 30px; min-height: 0; padding: 0 10px }

/* A phone zooms in on a field whose text is any smaller. */
input { width: 60px; font-size: 16px; text-align: center }
