@import "stet/look";

@palette { color: #b4552d; gray: warm }

:root {
  --font-heading: "Iowan Old Style", "Palatino Linotype", Palatino, Georgia, serif;
  --paper: light-dark(#fbf7ee, #221d19);
  --radius: 10px;
}

body { background: var(--paper) }

.app { display: grid; grid-template-columns: minmax(0, 1fr) 25rem; height: 100dvh }

.stage { position: relative; overflow: hidden }
.stage canvas { position: absolute; inset: 0; width: 100%; height: 100% }
.stage h1 { position: absolute; top: 1rem; left: 1.4rem; margin: 0; color: #27372c; pointer-events: none }

.panel { overflow-y: auto; padding: 0.8rem 1.4rem 1.4rem; border-left: 1px solid var(--border) }
