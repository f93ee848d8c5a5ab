.help { width: min(38rem, 100vw - 2rem) }
h2 { outline: none }
