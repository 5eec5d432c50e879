.coach {
  position: absolute;
  inset: 12px 10px auto;
  width: fit-content;
  margin: 0 auto;
  padding: 7px 18px;
  border-radius: 18px;
  background: #21150fe8;
  font-size: 1rem;
  font-weight: 600;
  text-align: center;
  pointer-events: none;
}

.bolt { color: var(--bolt) }
.dive { color: var(--dive) }
.climb { color: var(--climb) }
.alarm { background: #b8281a; color: white }

@media (max-width: 720px), (max-height: 480px) {
  .coach { top: 6px; padding: 5px 14px; font-size: 0.85rem; line-height: 1.35 }
}
