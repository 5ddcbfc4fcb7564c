@import "stet/look";
@palette { color: #3fb6a0 }

:root { --font-heading: "Iowan Old Style", "Palatino Linotype", Palatino, Georgia, serif; --font-size: 14px; }
html, body { margin: 0; height: 100%; overflow: hidden; background: #0c2a2b; }
canvas { touch-action: none; cursor: crosshair; -webkit-user-select: none; user-select: none; -webkit-touch-callout: none; }

/* There's only so much stream, so in a longer window than this the banks would be cut off. */
canvas, .crosshair, .prices, .handles { position: fixed; inset: 0; width: 100%; height: 100%; max-width: 225dvh; max-height: 225dvw; margin: auto; }

.crosshair { z-index: 1; pointer-events: none; }
canvas:not(:focus-visible) + .crosshair { display: none; }
.crosshair span { position: absolute; display: flex; translate: -50% -50%; color: #fff; filter: drop-shadow(0 0 2px #000); }
.crosshair svg { width: 2rem; height: 2rem; }

.glass { position: fixed; border-radius: 14px; color: #eef6ee; background: rgb(8 26 26 / 0.82); box-shadow: 0 2px 14px rgb(0 0 0 / 0.35); }
.no-gpu { inset: 50% auto auto 50%; translate: -50% -50%; padding: 1rem 1.5rem; }

.title { top: 10px; left: 10px; padding: 7px 14px 9px; pointer-events: none; }
.title h1 { margin: 0; font-size: 1.35rem; line-height: 1.25; font-weight: 600; letter-spacing: 0; color: #ffe9b8; }
.title p { margin: 0; font-size: 0.82rem; color: #c3d8cf; }

/* The dock starts below the title and a phone's news. Whatever doesn't fit goes out at its top. */
.dock { position: fixed; inset: 84px 10px 10px; display: flex; flex-direction: column; justify-content: flex-end; gap: 8px; pointer-events: none; }
.dock > * { position: static; flex: none; }
.toolbar, .portrait button { pointer-events: auto; }

/* Only the window decides where the settings are, so the slider never moves from under a pointer.
   Whatever comes and goes has to fit in the tackle's share of the toolbar. */
.toolbar { align-self: center; display: flex; align-items: flex-end; gap: 2px 8px; width: 47rem; max-width: 100%; padding: 5px 8px; }
.toolbar > * { min-height: 2.3rem; }
@media (pointer: coarse) { .toolbar > * { min-height: 2.75rem; } }
.toolbar .group { display: flex; align-items: center; gap: 2px; }
.toolbar [aria-pressed="true"] { color: #10231f; background: #ffe2a0; }
.settings { flex: none; display: flex; justify-content: center; gap: 2px 8px; }
.toolbar .river { gap: 8px; }
.toolbar .river input { width: 84px; }
.tackle { flex: 1; display: flex; container-type: inline-size; }
.tackle > .group { flex: 1; align-items: stretch; gap: 0; }
.tackle .ghost { flex: 1; height: auto; min-width: auto; padding: 0; }

/* To make room for the patterns, each tool's name goes under its icon. */
.tackle:has(.patterns) .ghost { flex-direction: column; justify-content: center; gap: 1px; font-size: min(0.75rem, 3.5cqw); line-height: 1.05; }
.patterns small { font-size: 0.88em; color: #bdf26e; }
.patterns [aria-pressed="true"] small { color: inherit; }

/* A narrow window has the settings under the tackle. */
@media (max-width: 539px), (max-width: 771px) and (min-height: 481px) {
  .toolbar { flex-direction: column; align-items: stretch; width: 25rem; }
  .settings { flex-wrap: wrap; column-gap: 6px; }
}
@media (max-width: 385px) { .toolbar .river input { width: 56px; } }

/* But a phone held sideways has no height to spare, so its thirteen buttons close up instead. */
@media (min-width: 540px) and (max-width: 771px) and (max-height: 480px) {
  .dock { inset-inline: 4px; }
  .toolbar { gap: 4px; padding-inline: 4px; }
  .settings, .settings .group { gap: 0; }
  .settings .river { flex-direction: column; justify-content: center; }
  .settings .river input { width: 72px; }
  .settings button { min-width: 0; max-width: calc((100vw - 92px) / 13); }
  .bout, .bout button { font-size: 0.875rem; }
}

.tackle > .bout { align-items: center; gap: 8px; padding-inline: 6px; border-radius: 9px; }
.bout p { flex: 1; margin: 0; font-weight: 600; line-height: 1.15; color: #ffe9b8; }
.bout p small { display: block; font-weight: 400; color: #c3d8cf; }
.bout label { display: block; width: 7.5rem; font-size: 0.78rem; font-weight: 400; color: inherit; }
.bout progress { display: block; width: 100%; height: 0.7rem; background: rgb(255 255 255 / 0.85); }
.bout progress::-webkit-progress-bar { height: 100%; background: none; }
.bout progress::-webkit-progress-value { height: 100%; background: #e8200f; transition: none; }
.bout progress::-moz-progress-bar { background: #e8200f; }
.bout.running { background: #7a3d00; box-shadow: 0 0 0 2px #ffb02e; }
.strike { position: fixed; top: 11%; left: 50%; translate: -50% 0; margin: 0; padding: 0.1em 0.6em; border-radius: 14px; font: 700 2.6rem var(--font-heading); color: #10231f; background: #ffd23c; box-shadow: 0 2px 24px rgb(0 0 0 / 0.6); pointer-events: none; }
.toasts { --toasts-inset: auto 1rem 5rem auto; }

.help { max-width: min(34rem, calc(100% - 2rem)); }
.help > * + * { margin-top: 0.75rem; }
.help h2 { outline: none; }
.help p { color: var(--foreground); }

.news { top: 10px; right: 10px; width: 19.5rem; padding: 7px 12px 8px; font-size: 0.82rem; pointer-events: none; }
.news h2 { margin: 0; font-size: 0.95rem; font-weight: 600; letter-spacing: 0; color: #ffe9b8; }
.news ol { margin: 0; padding: 0; list-style: none; }
.news li { margin: 0; line-height: 1.35; }
.news li + li { color: #a9c2b8; }
.dot { display: inline-block; width: 0.65em; height: 0.65em; margin-right: 0.5em; border-radius: 50%; }

/* A phone has room for the title and one line of news. */
@media (max-width: 700px), (max-height: 480px) {
  .title p, .news h2, .news li + li { display: none; }
  .title h1 { font-size: 1.05rem; }
  .news { width: auto; padding: 4px 10px; }
  .news:not(:has(li)) { display: none; }
}
@media (max-width: 700px) {
  .news { top: 50px; left: 10px; right: auto; }
}

.portrait { left: 10px; bottom: 10px; width: 15.5rem; padding: 6px 6px 8px 12px; font-size: 0.82rem; }
.portrait header { display: flex; align-items: center; justify-content: space-between; }
.portrait h2 { margin: 0; font-size: 1rem; color: #ffe9b8; }
.portrait p { margin: 0; }
.portrait .doing { min-height: 2.7em; line-height: 1.35; }
.portrait .refusal { margin-bottom: 3px; line-height: 1.35; color: #ffb0e0; }
.portrait progress { display: block; width: calc(100% - 6px); margin: 3px 0 6px; }
.legend { display: flex; gap: 0.8em; margin: 0; padding: 0; list-style: none; }
.legend li { margin: 0; }
.legend li::before { content: ""; display: inline-block; width: 0.85em; height: 0.85em; margin-right: 0.3em; vertical-align: -0.1em; border: 2px solid; border-radius: 50%; }
.legend .chase::before { border-color: #62ff7a; }
.legend .costly::before { border-color: #ff5a4a; }
.legend .far::before { border-color: #a8b8c0; border-style: dotted; }

/* page/layout.stet chooses the card's corner, and has to know how large it can be. At the bottom it
   sits on top of the toolbar, unless there's room beside it. */
.portrait.at-top { margin-bottom: auto; }
.portrait.at-right { align-self: flex-end; left: auto; right: 10px; }
@media (min-width: 80rem) { .portrait:not(.at-top) { position: fixed; } }

/* In a window this small, it has to cover the title to get clear of a lie in the middle. */
@media (max-width: 539px) and (max-height: 600px) { .dock { top: 10px; } }

/* In a smaller window than this, it could hide the fight. */
@media (max-width: 1600px) { .dock:has(.bout) .portrait { display: none; } }

.records { width: min(30rem, 100%); }
.records::backdrop { background: rgb(0 0 0 / 0.15); backdrop-filter: none; }
.records > header { display: flex; align-items: center; justify-content: space-between; }
.records :is(td, th) { padding-block: 0.3rem; white-space: nowrap; }
.pecking .link { white-space: nowrap; }
@media (max-width: 540px) {
  .pecking :is(td, th) { padding-inline: 0; font-size: 0.88rem; }
  .pecking :is(td, th):nth-child(3) { padding-left: 1rem; }
  .pecking td:nth-child(3) { white-space: normal; }
}
.catches { margin-top: 1.25rem; }
.catches h2 { margin-bottom: 0.5rem; }
.catches :is(td, th) { padding-inline: 0.3rem; font-size: 0.88rem; }
.catches td:nth-child(4) { white-space: normal; }
.accounts { display: grid; grid-template-columns: 1fr 1fr; gap: 1.5rem; margin-top: 1rem; font-size: 0.88rem; }
.accounts dl { display: block; margin: 0; }
.accounts dl div { display: flex; justify-content: space-between; align-items: baseline; gap: 0.5rem; }
.accounts dd { margin: 0; font-variant-numeric: tabular-nums; }
.accounts .total { margin-bottom: 0.25rem; border-bottom: 1px solid var(--border); }
.accounts .total > * { font-weight: 600; color: #ffe9b8; }

.prices { padding: 0; list-style: none; pointer-events: none; }
.prices li { position: absolute; margin: 0; padding: 0 0.5em; translate: -50% -150%; border: 1.5px solid var(--tag); border-radius: 1em; font-weight: 700; color: #10231f; background: var(--tag); --tag: #ffe2a0; }
.prices .loss { --tag: #ff9a8c; }
.prices .vacant { font-weight: 400; color: var(--tag); background: rgb(8 26 26 / 0.75); }

.handles { pointer-events: none; }
.handles span { position: absolute; display: flex; padding: 7px; translate: -50% -50%; border-radius: 50% 50% 4px 4px; color: #10231f; background: #ffe2a0; }
.handles svg { width: 18px; height: 18px; }
