@import "stet/look";

/* Blue ink on warm paper, with a red ribbon for a reader's place. */
@palette { color: #2f4f8f; gray: warm }

:root {
  --font-heading: "Iowan Old Style", "Palatino Linotype", Charter, Georgia, "Liberation Serif", serif;
  --font-size: 15px;
  --background: light-dark(#fbf8f2, #171513);
  --read: light-dark(#6485c4, #5677b8);
  --reread: light-dark(#2a4780, #a5bff0);
  --gap-ink: light-dark(#cf8a14, #e0a83c);
  --gap-paper: light-dark(#fdf0cf, #4a3711);
  --ribbon: light-dark(#b8323c, #f0787f);
}

h1, h2, h3, p { overflow-wrap: anywhere }
h1, h2, h3 { font-family: var(--font-heading) }
h1 { font-size: 2rem }
h2 { font-size: 1.35rem }
.brand { font-family: var(--font-heading); font-size: 1.2rem }
.brand svg { padding: 0; width: 1.6rem; height: 1.6rem; background: none; color: var(--ribbon); fill: currentColor }
.eyebrow {
  color: var(--muted-foreground);
  font: 600 .75rem / 1.4 var(--font-sans);
  letter-spacing: .06em;
  text-transform: uppercase;
}
.join-code {
  padding: .75rem 1.25rem;
  border: 1px dashed var(--input);
  border-radius: var(--radius);
  background: var(--card);
  color: var(--foreground);
  font: 600 2rem / 1.2 ui-monospace, monospace;
  letter-spacing: .08em;
  text-align: center;
  user-select: all;
}
.empty .join-code { margin-top: .75rem }
.panel { --gap: 1.5rem }
.dead-end { padding-block: 5rem }
.short-form { max-width: 35rem }
.pair { display: grid; grid-template-columns: repeat(2, minmax(0, 1fr)); gap: 1rem }

.prompt { font: 1.2rem / 1.45 var(--font-heading); white-space: pre-line }
.answer { padding-inline-start: .9rem; border-inline-start: 3px solid var(--read); white-space: pre-wrap }
.reply { padding: .6rem .9rem; border-radius: var(--radius); background: var(--selected); white-space: pre-wrap }
.question { --gap: .65rem }
.card p, article p { margin-block: 0 }
.prompt.lead { font-size: 1.5rem }
.back { display: inline-flex; align-items: center; gap: .3rem; width: fit-content }
.question form { max-width: none }
textarea { min-height: 5.5rem }
label + small.muted { margin-top: -.6rem }

/* A main column, with a form and a list beside it. On a phone the form comes first. */
.desk { display: grid; grid-template-columns: minmax(0, 1fr); gap: 1.5rem 2rem; align-items: start }
.flow > .desk { padding-top: .75rem }
.desk-side form { max-width: none }

@media (width >= 56rem) {
  .desk { grid-template: "main form" auto "main rest" 1fr / minmax(0, 1fr) 22rem }
  .desk-main { grid-area: main }
  .desk-side { grid-area: form }
}

/* A teacher may put the code on a projector, and the screen behind it can have locked questions. */
dialog.invite::backdrop { background: var(--background) }

.sign-in { width: 100%; max-width: 24rem; margin-inline: auto }
.signed-out { visibility: hidden }
.sign-in-again { width: 26rem; border: 0; background: none; box-shadow: none }
.sign-in-again[open] { display: grid; gap: 1rem }
.sign-in-again > .row { order: -1 }
.sign-in-again::backdrop { background: var(--background) }
fieldset[name=code] { display: contents }
