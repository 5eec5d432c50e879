button {
  position: absolute;
  inset: 0;
  display: grid;
  place-content: center;
  gap: 1px;
  width: 100%;
  min-height: 0;
  border-radius: 4px;
  color: var(--cream);
  line-height: 1;
  text-align: center;
  touch-action: manipulation;
}

small { font-size: 0.62rem; line-height: 1 }
small::before { content: "#" }
b { font-size: 0.9rem }
.unworn { color: var(--dust) }
.unworn b { font-weight: 400 }
button:hover { background: #fff2 }
button[aria-pressed="true"] { background: var(--climb); color: var(--soil) }
button:focus-visible { z-index: 1; outline: 2px solid var(--cream); outline-offset: 1px }

.refused {
  position: absolute;
  inset: auto 0 calc(100% + 4px);
  width: fit-content;
  margin: 0 auto;
  padding: 5px 14px;
  border-radius: 14px;
  background: #b8281a;
  color: white;
  font-size: 0.85rem;
  font-weight: 600;
  line-height: 1.2;
  text-align: center;
  pointer-events: none;
}

@media (max-width: 1000px), (max-height: 480px) {
  small { font-size: 0.58rem }
  b { font-size: 0.7rem; letter-spacing: -0.03em }
}
