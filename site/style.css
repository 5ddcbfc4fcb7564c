@import "stet/look";
@palette { color: #3fb6a0 }

:root { --font-heading: "Iowan Old Style", "Palatino Linotype", Palatino, Georgia, serif; --font-size: 14px; }
html, body { margin: 0; height: 100%; overflow: hidden; background: #0c2a2b; }
canvas { position: fixed; inset: 0; width: 100%; height: 100%; max-width: none; touch-action: none; cursor: crosshair; }

.glass { position: fixed; border-radius: 14px; color: #eef6ee; background: rgb(8 26 26 / 0.82); box-shadow: 0 2px 14px rgb(0 0 0 / 0.35); }
.no-gpu { inset: 50% auto auto 50%; translate: -50% -50%; padding: 1rem 1.5rem; }

.title { top: 10px; left: 10px; padding: 7px 14px 9px; pointer-events: none; }
.title h1 { margin: 0; font-size: 1.35rem; line-height: 1.25; font-weight: 600; letter-spacing: 0; color: #ffe9b8; }
.title p { margin: 0; font-size: 0.82rem; color: #c3d8cf; }

.toolbar { bottom: 10px; left: 50%; translate: -50% 0; display: flex; flex-wrap: wrap; justify-content: center; gap: 2px 14px; width: max-content; max-width: calc(100% - 20px); padding: 5px 8px; }
.toolbar .group { display: flex; align-items: center; gap: 2px; }
.toolbar .river { gap: 8px; }
.toolbar .river input { width: 84px; }
.toolbar [aria-pressed="true"] { color: #10231f; background: #ffe2a0; }
.toasts { --toasts-inset: auto 1rem 5rem auto; }

.help { max-width: min(34rem, calc(100% - 2rem)); }
.help > * + * { margin-top: 0.75rem; }
