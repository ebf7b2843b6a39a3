@import "stet/look";

@palette { color: #d9a441; gray: warm }

:root {
  color-scheme: dark;
  --font-heading: "Iowan Old Style", "Palatino Linotype", Palatino, Georgia, "Liberation Serif", serif;
}

canvas { display: block; width: 100% }

/* The theater */

.theater { display: grid; gap: 0.7rem; align-content: start }
.playhouse { position: relative }
.playhouse canvas { border-radius: 10px; box-shadow: 0 12px 30px rgb(0 0 0 / 0.5) }
.play { min-width: 6.5rem }

.crank {
  position: absolute;
  right: 5%;
  bottom: -2.5%;
  width: 17%;
  border-radius: 50%;
  cursor: grab;
  touch-action: none;
  user-select: none;
}
.crank:active { cursor: grabbing }
.crank svg { display: block; width: 100%; filter: drop-shadow(0 3px 4px rgb(0 0 0 / 0.6)) }
