@import "stet/look";

@palette { color: #136a6c; gray: warm }

:root {
  --radius: 10px;
  --font-size: 15px;
  --font-sans: -apple-system, "Segoe UI", Roboto, "Helvetica Neue", Arial, sans-serif;
  --font-heading: "Iowan Old Style", Charter, Georgia, "Times New Roman", serif;
  --background: var(--card);
  --paper: light-dark(#f7f3ea, #12100e);
  --bar: #123f41;
  --covered: light-dark(#5b9d9a, #4d8f8c);
  --uncovered: light-dark(#c93f16, #ff8f66);
  --gained: light-dark(#1f56d0, #86b0ff);
}

:root:has(:modal) { overflow: hidden }
html, body { background: var(--paper) }
h1, h2, h3, p { margin-block: 0 }
h1, h2, h3 { font-family: var(--font-heading) }
h1 { font-size: clamp(1.7rem, 4vw, 2.3rem); line-height: 1.15; letter-spacing: -0.01em }
h2 { font-size: 1.45rem }
h3 { font-size: 1.2rem }
hgroup > p { margin-top: 0.3rem; max-width: 54rem }

.screen { display: grid; grid-template-columns: minmax(0, 1fr); gap: 1.25rem }
.heading { display: flex; flex-wrap: wrap; gap: 0.75rem 2rem; align-items: end; justify-content: space-between }
.panel { min-width: 0; padding: 1.1rem 1.25rem; border: 1px solid var(--border); border-radius: 14px; background: var(--card) }
.footnote { max-width: 52rem; color: var(--muted-foreground); font-size: 0.875rem }
.is-uncovered { color: var(--uncovered) }
.is-gained { color: var(--gained) }
