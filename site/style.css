@import "stet/look";

@palette { color: #1f9bb0 }

:root {
  --font-heading: "Iowan Old Style", "Palatino Linotype", Palatino, Georgia, serif;
}

body { background: #04161f }

main {
  position: fixed;
  inset: 0;
  color: #e8f6f5;
}

#sea {
  position: absolute;
  inset: 0;
  width: 100%;
  height: 100%;
}

main > header {
  position: absolute;
  top: 1.5rem;
  left: 1.75rem;
  pointer-events: none;
}

h1 {
  font-size: 2rem;
  font-style: italic;
  font-weight: 400;
}
