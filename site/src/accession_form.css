/* The form is paper, so it keeps these colors in dark mode too. */
.accession-form {
  --card: #fffbee;
  --border: #ded6c2;
  --alarm: #b3261e;
  --ink: #33291f;
  --rule: #6f6351;
  padding: clamp(.75rem, 3vw, 2.25rem);
  background: #fffbee;
  color: var(--ink);
  box-shadow: 0 1px 2px #0003, 0 10px 28px -12px #0005;
}

p { margin: 0 }
.printed { color: #5d5242; font: 600 .64rem/1.4 var(--font-sans); letter-spacing: .11em; text-transform: uppercase }

header { --drawing-size: 4rem; display: flex; flex-wrap: wrap; align-items: center; gap: 1rem; padding-bottom: 1rem }
.form-title { font: 600 clamp(1.15rem, 3vw, 1.7rem)/1.2 var(--font-heading) }
.serial { margin-inline-start: auto; padding: .35rem .9rem; border: 3px double var(--rule) }
h1 { margin: 0; color: #a32a20; font: bold 1.8rem/1.1 var(--font-typed) }
.master { font: bold 1rem/1.4 var(--font-typed); text-align: center }
footer { padding-top: .75rem; text-align: center }

dl { display: grid; grid-template-columns: repeat(4, minmax(0, 1fr)); gap: 1px; margin: 0; border: 2px solid var(--rule); background: var(--rule) }
.box { padding: .4rem .7rem .6rem; background: #fffbee }
.span-2 { grid-column: span 2 }
.span-4 { grid-column: 1 / -1 }
dd { margin: .2rem 0 0; color: inherit; font: 1rem/1.35 var(--font-typed); overflow-wrap: anywhere }
.large { font-size: 1.9rem; line-height: 1 }

.ruled { min-height: 3.2rem; line-height: 1.6rem; background: repeating-linear-gradient(transparent 0 calc(1.6rem - 1px), #d9cfb8 0 1.6rem) }

.stamps { display: flex; flex-wrap: wrap; align-items: center; gap: 1.1rem 1.4rem; margin: 0; padding: .9rem .5rem; list-style: none }
.stamp { margin: 0; padding: .3rem .8rem; border: 4px double; border-radius: 6px; color: #453d86; font-size: .75rem; font-weight: bold; text-align: center; text-transform: uppercase; rotate: -3deg; opacity: .88 }
.stamp b { display: block; font: 800 1.1rem/1.2 var(--font-sans); letter-spacing: .13em }
.stamp:nth-child(3n + 2) { rotate: 2.5deg }
.stamp:nth-child(3n) { rotate: -1deg }
.ink-passed, .ink-repaid { padding-inline: 1.3rem; border-radius: 50%; padding-block: .7rem; color: #2b6234 }
.ink-cleared { border: 3px solid; color: #2b6234 }
.ink-lent, .ink-extended { border: 2px solid; color: #24568a }
.ink-hold, .ink-condemned { border: 4px solid; color: #b3261e; outline: 1px solid; outline-offset: 2px }
.stamp.ink-hold b, .stamp.ink-condemned b { font-size: 1.5rem }
.ink-lifted { border: 2px dashed; color: #6f6351 }
.ink-lifted b { text-decoration: line-through }
.held { color: #b3261e }
.ink-rejected, .ink-discarded, .ink-written_off { border: 3px solid; border-radius: 0; color: #4a4139 }

@media (max-width: 40rem) {
  dl { grid-template-columns: repeat(2, minmax(0, 1fr)) }
  header { --drawing-size: 3rem; gap: .75rem; padding-bottom: 0 }
  .stamps { zoom: .8 }
  .serial { flex: 1 0 100%; text-align: center }
}

.on-paper { display: none }

@media print {
  .on-screen { display: none }
  .on-paper { display: inline }
  .accession-form { padding: 0; box-shadow: none; print-color-adjust: exact }
}
