@import "stet/look";

@palette { color: #b5351d; gray: warm; buttons: ink }

:root {
  --radius: 4px;
  --font-heading: Georgia, "Iowan Old Style", "Times New Roman", serif;
  --newsprint: light-dark(#f6f2e9, #1d1b18);
  --pasteboard: light-dark(#e9e4d8, #2a2723);
  --guide: light-dark(#0b6c8f, #7cc7e6);
  --caution: light-dark(#fbf0d4, #3a2f14);
}

/* The frame. On a wide screen, the form and the results scroll separately. */

.desk { display: grid; grid-template-columns: minmax(0, 1fr); }

.masthead {
  grid-column: 1 / -1;
  display: flex;
  flex-wrap: wrap;
  align-items: center;
  gap: 0.25rem 1.25rem;
  padding: 0.7rem 1.25rem;
  border-bottom: 4px double var(--foreground);
  background: var(--newsprint);
}

.masthead h1 { margin: 0; font-size: 1.9rem; font-weight: 700; letter-spacing: -0.02em; }
.masthead p { margin: 0; flex: 1 1 16rem; font: italic 1.05rem var(--font-heading); color: var(--muted-foreground); }
.earlier [role="menuitem"] { max-width: min(26rem, 85vw); padding-block: 0.35rem; white-space: normal; overflow-wrap: anywhere; text-align: start; }

h2 { margin: 0; font: 700 1.25rem var(--font-heading); }
main { padding: 0.75rem 1.25rem 3rem; }

@media screen and (min-width: 60rem) {
  .desk { height: 100dvh; grid-template: auto minmax(0, 1fr) / 23rem minmax(0, 1fr); }
  .form, main { position: relative; overflow-y: auto; }
  .form { border-right: 1px solid var(--border); }
  main { padding-inline: 1.75rem; }
}

/* The form */

.form { padding: 0 1.25rem; background: var(--newsprint); }
.form section { --gap: 0.55rem; padding: 1rem 0 1.15rem; outline: none; }
.form hgroup { display: flex; flex-flow: row wrap; justify-content: space-between; align-items: baseline; }
.form section + section { border-top: 1px solid var(--border); }

.entries { gap: 0.35rem; margin-inline: -0.4rem; }
.entries li { gap: 0.15rem; padding: 0; border: 0; background: var(--newsprint); box-shadow: none; }
.entry { flex: 1; display: grid; grid-template-columns: minmax(0, 1fr) 6.5rem auto; align-items: center; gap: 0.15rem 0.35rem; }
.length { display: grid; grid-template-columns: 6.75rem minmax(0, 1fr) 5.5rem; align-items: center; gap: 0.15rem 0.6rem; }
.length input { min-width: 0; }
input.number { text-align: end; }
.advice { grid-column: 1 / -1; color: var(--primary-text); }
label.inline { display: flex; align-items: center; gap: 0.75rem; white-space: nowrap; }
label.inline > * { flex: 1; min-width: 0; }
.form label.inline > input { flex: 0 1 calc(100% - 8rem); margin-inline-start: auto; }

.swatches { display: flex; gap: 0.35rem; margin-top: 0.2rem; }
.swatches button { flex: 1; display: grid; place-items: center; min-width: 0; min-height: 1.75rem; border-radius: var(--radius); box-shadow: inset 0 0 0 1px var(--border); }
.swatches button[aria-pressed="true"] { box-shadow: 0 0 0 1px var(--newsprint), 0 0 0 3px var(--foreground); }
.swatches svg { height: 1.5rem; width: 1.5rem; margin-block: 0.4rem; fill: currentColor; }

/* The preview. A chart is always on white, since that's how it's printed. */

.preview { margin: 0; padding: 0.75rem 0.5rem 1rem 1.5rem; border-radius: var(--radius); background: var(--pasteboard); }

.measured {
  display: grid;
  grid-template-columns: minmax(0, max(16rem, 27rem * var(--shape))) 1.75rem;
  grid-template-rows: 1.75rem auto;
  justify-content: center;
}

.paper { grid-area: 2 / 1; width: 100%; padding: 0.75rem; background: white; box-shadow: 0 2px 10px #0002; overflow: visible; }

.preview figcaption { display: flex; flex-wrap: wrap; justify-content: center; align-items: center; gap: 0.5rem 1.5rem; padding: 1rem 1rem 0 0; }
.preview figcaption label { min-width: 0; }

.ruler { display: flex; align-items: center; gap: 0.5rem; margin-inline: 0.75rem; color: var(--guide); font-size: 0.78rem; white-space: nowrap; }
.ruler::before, .ruler::after { content: ""; flex: 1; border-block-start: 1px solid; }
.ruler.down { grid-area: 2 / 2; writing-mode: vertical-rl; }

/* The results */

.results { display: grid; grid-template-columns: minmax(0, 1fr); gap: 1rem; padding-top: 1rem; container-type: inline-size; }
.results p { margin: 0; }
.no-chart { display: grid; justify-items: center; gap: 0.75rem; padding: 5rem 1.5rem; border-radius: var(--radius); background: var(--pasteboard); text-align: center; }

.shortlist { display: grid; grid-template-columns: repeat(3, minmax(0, 1fr)); gap: 0.75rem; }
.candidate { display: flex; flex-wrap: wrap; justify-content: start; align-items: start; align-content: start; gap: 0.5rem 0.75rem; padding: 0.6rem; border-radius: var(--radius); background: var(--card); box-shadow: inset 0 0 0 1px var(--border); text-align: start; }
.candidate:hover { box-shadow: inset 0 0 0 1px var(--foreground); }
.candidate[aria-pressed="true"] { background: var(--newsprint); box-shadow: inset 0 0 0 2px var(--foreground); }
.candidate svg { flex: 1 1 8rem; min-width: 0; height: 7.25rem; padding: 0.3rem; background: white; }
.facts { flex: 0 1 8.75rem; min-width: 0; display: grid; gap: 0.1rem; font-size: 0.8rem; }
.facts strong { font: 700 1.4rem/1.15 var(--font-heading); overflow-wrap: anywhere; }
.score { overflow-wrap: anywhere; }
.kicker { color: var(--primary-text); font-size: 0.7rem; font-weight: 700; letter-spacing: 0.09em; text-transform: uppercase; }
.badges { display: inline-flex; flex-wrap: wrap; gap: 0.2rem; }

.chosen { display: grid; grid-template-columns: minmax(0, 1fr); gap: 1.25rem; align-items: start; }

@container (min-width: 48rem) {
  .chosen { grid-template-columns: minmax(0, 2.07fr) minmax(0, 1fr); }
}

.copy-panel, .warnings { display: grid; grid-template-columns: minmax(0, 1fr); gap: 0.9rem; overflow-wrap: anywhere; }
.warnings { gap: 0.4rem; }
.wording { display: grid; grid-template-columns: 1fr auto; align-items: center; padding-top: 0.25rem; border-top: 1px solid var(--foreground); }
.wording h2 { font-family: inherit; }
.wording p { grid-column: 1 / -1; font: 1.05rem/1.35 var(--font-heading); }
.wording:first-child p { font-size: 1.6rem; font-weight: 700; line-height: 1.15; }
.caution, .all-clear { display: flex; gap: 0.6rem; padding: 0.6rem 0.75rem; border-radius: var(--radius); background: var(--caution); }
.tip { padding-inline-start: 0.75rem; border-inline-start: 2px solid var(--guide); }
.all-clear { background: light-dark(#e3f0e2, #1c3020); }
.caution svg, .all-clear svg { flex: none; width: 1.1rem; height: 1.3rem; }

/* The tables */

.results section { display: grid; grid-template-columns: minmax(0, 1fr); gap: 0.5rem; margin-top: 1rem; padding-top: 0.75rem; border-top: 2px solid var(--foreground); }
.change { display: inline-grid; grid-template-columns: 28cqw max(3.75rem, var(--letters) * 1ch + 0.25rem); align-items: center; vertical-align: middle; text-align: end; }
.track { position: relative; height: 1.2rem; background: linear-gradient(var(--muted-foreground) 0 0) center / 1px 100% no-repeat; }
.bar { position: absolute; inset: 0.25rem auto 0.25rem 50%; background: var(--primary-text); }
.bar.under { inset-inline: auto 50%; background: var(--guide); }

@container (max-width: 36rem) {
  .change { display: inline; }
  .track { display: none; }
  .candidate svg { height: 5rem; }
  .results :is(th, td) { padding-inline: 0.25rem; }
  .results .wrap { min-width: 0; }
}

/* High contrast. The browser would drop the inks' colors. The look would give the chosen card the
   system's highlighted text, which can't be read on the card's own background. */

@media (forced-colors: active) {
  .candidate[aria-pressed="true"] { forced-color-adjust: auto; padding: calc(0.6rem - 3px); border: 4px solid Highlight; color: ButtonText; }
  .inks button { forced-color-adjust: none; border-color: ButtonText; box-shadow: none; }
  .inks button[aria-pressed="true"] { box-shadow: 0 0 0 1px Canvas, 0 0 0 4px Highlight; }
  .inks button:focus-visible { outline: 2px dashed ButtonText; outline-offset: 4px; }
}
