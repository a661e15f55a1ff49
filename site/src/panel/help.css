.help { width: min(52rem, 100vw - 2rem); max-width: none }
h2 { outline: none }
ol { display: grid; gap: 0.4rem; padding-left: 1.2rem }
svg { flex: none; width: 100%; max-height: 4.7rem }
