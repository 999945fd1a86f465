@import "stet/look";

@palette { color: #12408f; gray: warm }

/* Everything is measured in rem, so the reader's text size scales the whole page. */
:root {
  font-size: 150%;
  --font-size: 1rem;
  --font-sans: "Atkinson Hyperlegible", Verdana, "DejaVu Sans", sans-serif;
  --font-heading: var(--font-sans);
  --spacing: 0.22rem;
  --radius: 12px;
  --bold-line: 3px solid var(--foreground);
  --gutter: clamp(14px, 3vw, 32px);
}

:root:has(.size-regular) { font-size: 112.5% }
:root:has(.size-larger) { font-size: 200% }
:root:has(.size-largest) { font-size: 262.5% }

/* Failing sight loses gray text and faint lines first, so no scheme has either. */
@media screen {
  :root:has(.colors-paper) {
    --background: #fffdf6;
    --card: #fff;
    --foreground: #14120e;
    --primary: #12408f;
    --primary-hover: #0b2c66;
    --primary-text: #12408f;
    --primary-foreground: #fff;
    --selected: #e4ecfb;
    --ring: #b8430a;
    --destructive: #9c0d12;
  }

  :root:has(.colors-night) {
    --background: #0d1117;
    --card: #171d27;
    --foreground: #fff;
    --primary: #a9ccff;
    --primary-hover: #d3e5ff;
    --primary-text: #a9ccff;
    --primary-foreground: #000;
    --selected: #1d3252;
    --ring: #ffb866;
  }

  :root:has(.colors-yellow) {
    --background: #000;
    --card: #000;
    --foreground: #ffe83d;
    --primary: #ffe83d;
    --primary-hover: #fff6a8;
    --primary-text: #ffe83d;
    --primary-foreground: #000;
    --selected: #2b2700;
    --ring: #fff;
  }
}

:root:has(.page) {
  --muted-foreground: var(--foreground);
  --input: var(--foreground);
  --popover: var(--card);
  --secondary: var(--card);
  --accent: var(--selected);
  --ring-foreground: var(--background);
  --border: color-mix(in srgb, var(--foreground) 45%, var(--background));
}

/* Text and controls */

body { line-height: 1.4; overflow-wrap: anywhere }
h1 { font-size: 1.7rem; line-height: 1.2; font-weight: 700; letter-spacing: 0 }
h2 { font-size: 1.25rem; font-weight: 700; letter-spacing: 0 }
h3, small, label, th, td, .badge { font-size: 1rem }
label, legend { font-weight: 700 }
label small { font-weight: 400 }
:focus-visible { outline: 5px solid var(--ring); outline-offset: 3px }
h1:focus-visible, h2:focus-visible { outline: none }

button, .button {
  height: auto;
  min-height: 2.2rem;
  max-width: 100%;
  padding: 0.3rem 0.8rem;
  border: var(--bold-line);
  font-size: 1rem;
  font-weight: 700;
  white-space: normal;
}

button.primary, .button.primary { border-color: var(--primary) }
input, select, textarea { min-height: 2.1rem; border-width: 3px; font-size: 1rem; font-weight: 400 }
input[type=checkbox] { width: 1.3rem; height: 1.3rem; min-height: 0; margin-block: 0 }
td { white-space: normal; overflow-wrap: normal }
td button { margin-block: 0.2rem; white-space: nowrap }
a { text-decoration-color: currentColor }
.row-link { color: var(--primary-text); font-weight: 700; text-decoration: underline }
dialog { width: min(30rem, 100% - 24px); border: var(--bold-line) }

/* In large text, a table's margins, its search box's and its footer are wider than a phone. */
main input[type=search] { margin-inline: 0 }
.data-table.table-cards { margin-inline: 0; padding-inline: 0 }
.table-page-size { flex-wrap: wrap; white-space: normal }

/* Someone who uses a magnifier follows the left edge, so a form's buttons start there. */
form > footer {
  display: flex;
  flex-wrap: wrap;
  justify-content: start;
  align-items: center;
  padding: 0;
  border: 0;
}

form > footer > *, .confirm-buttons > * { flex: 0 1 auto; margin: 0 }
.confirm-buttons { display: flex; flex-wrap: wrap }

/* The frame */

.page { display: flex; flex-direction: column; min-height: 100dvh }
.page > :is(header, nav, main, footer) { padding-inline: max(var(--gutter), 50% - 22rem) }
.page > main { flex: 1; width: 100%; max-width: none; padding-block: 1rem 1.5rem }
.page > main.narrow { padding-inline: max(var(--gutter), 50% - 15rem) }
main > header { display: flex; flex-wrap: wrap; justify-content: space-between }
main > header > * { flex: 0 1 auto }
.page > footer > p { flex: auto }
.page > .ask { padding: 1rem var(--gutter) }
.page > footer { padding-block: 0.7rem; border-top: 2px solid var(--border) }

/* The masthead keeps its size, so that Larger doesn't move from under the finger that presses it. */
.masthead {
  display: flex;
  flex-wrap: wrap;
  align-items: center;
  justify-content: space-between;
  gap: 10px 24px;
  padding-block: 12px;
  border-bottom: var(--bold-line);
}

.page > .masthead { padding-inline: max(var(--gutter), 50% - 528px) }

.masthead > a {
  display: flex;
  align-items: center;
  gap: 12px;
  color: var(--primary-text);
  font-size: 28px;
  font-weight: 700;
  text-decoration: none;
}

.display-controls { display: flex; gap: 8px }
.display-controls button { min-height: 52px; padding: 4px 14px; gap: 8px; font-size: 21px }

.sections { display: flex; flex-wrap: wrap; gap: 0.3rem; padding-top: 0.6rem }

.sections a {
  padding: 0.3rem 0.7rem;
  border-radius: var(--radius);
  color: var(--primary-text);
  font-weight: 700;
  text-decoration: underline;
}

.sections a[aria-current] {
  background: var(--foreground);
  color: var(--background);
  text-decoration: none;
}

@media (width < 600px) {
  h1 { font-size: 1.35rem }
  h2 { font-size: 1.15rem }
  .masthead > a { font-size: 24px }
  .display-controls { width: 100% }

  .display-controls button {
    flex: auto;
    padding-inline: 4px;
    gap: 4px;
    font-size: 17px;
    white-space: nowrap;
  }

  .sections a { padding-inline: 0.4rem }
  dialog:not(.sign-in-again) { max-width: none; padding: var(--gutter) }

  /* Beside Dismiss, a refusal in large text would have room for one letter on each line. */
  #notices { inset: auto 12px 12px; width: auto; max-width: none; padding: var(--gutter) }
  #notices > * { display: flex; flex-direction: column; align-items: start }
}

@media print {
  :root:has(.page) { font-size: 14pt; --background: #fff }
  .masthead, .sections, .page > footer, button, .button { display: none }
}

/* A list of cards, each of which is one large link */

.tiles { display: grid; gap: 0.6rem; padding: 0; list-style: none }

.tiles > li {
  position: relative;
  display: grid;
  gap: 0.2rem;
  padding: 0.7rem var(--gutter);
  border: var(--bold-line);
  border-radius: var(--radius);
  background: var(--card);
}

.tiles > li > a {
  color: var(--primary-text);
  font-size: 1.15rem;
  font-weight: 700;
  text-decoration: underline;
}

.tiles > li > a::after { content: ""; position: absolute; inset: 0 }
.tiles button { position: relative }
.tiles > li:has(> a:hover) { background: var(--selected) }

/* A list whose rows have their own buttons */

.rows { padding: 0; list-style: none }

.rows > li {
  display: flex;
  flex-wrap: wrap;
  align-items: center;
  gap: 0.4rem 1rem;
  padding-block: 0.55rem;
  border-bottom: 2px solid var(--border);
  break-inside: avoid;
}

.rows > li:last-child { border: 0 }
.rows > li > div { flex: 1 1 16rem }
.rows p { margin: 0 }

/* The helpers on the Rounds screen. Where the text is too large for four columns, each name has a
   line to itself, and the numbers line up below the names. */

form:has(> .helpers) { max-width: none; container-type: inline-size }
.rows.helpers > li > div { flex-basis: 100% }

@container (width >= 36rem) {
  .rows.helpers {
    display: grid;
    grid-template-columns: 4fr max-content 3fr max-content;
    column-gap: 1rem;
  }

  .rows.helpers > li { display: grid; grid-column: 1 / -1; grid-template-columns: subgrid }
}

/* A member's two places */

.places th { width: 50% }
.places td { overflow-wrap: anywhere }
.places td .rows { margin: 0 }
.places td li { justify-content: space-between; padding-block: 0.1rem; border: 0 }

/* A helper's sheet */

.round-sheet { padding: 0; list-style: none }
.round-sheet > li { padding-block: 0.7rem; border-top: var(--bold-line); break-inside: avoid }
.round-sheet :is(h2, p) { margin: 0 }
.round-sheet ul { margin: 0.4rem 0 0; padding-inline-start: 1.2rem; list-style: square }

@media print {
  :root:has(.round-sheet) { font-size: 18pt; --foreground: #000 }
}

/* A question's words */

.background { white-space: pre-line }
.numbered { padding-inline-start: 1.7rem; font-weight: 700; list-style: decimal }

/* Asking a question, and reading the answer back */

.ask { display: grid; gap: 0.7rem }
.ask > *, .tiles > li > * { margin: 0 }
.lead { font-size: 1.25rem }

.note {
  padding: 0.5rem var(--gutter);
  border-inline-start: 10px solid var(--primary);
  background: var(--selected);
}

#press-to-hear { flex-basis: 100%; margin: 0; scroll-margin: 0.5rem }

.marked { display: flex; gap: 0.4rem }
.marked > svg { flex: none; width: 1.2rem; height: 1.4rem }

.whose { display: block; margin-bottom: 0.4rem; font-size: 1.15rem }

.chosen {
  display: block;
  margin-top: 0.3rem;
  padding: 0.5rem var(--gutter);
  border-inline-start: 10px solid var(--primary);
  background: var(--selected);
  font-size: 1.25em;
}

.saved-mark { width: 3.2rem; height: 3.2rem; color: var(--primary-text) }

.choices { display: grid; gap: 0.55rem }

.choices > :is(button, .button) {
  justify-content: start;
  gap: min(0.8rem, 3vw);
  min-height: 3.3rem;
  padding: 0.4rem var(--gutter);
  border-width: 4px;
  font-size: 1.4rem;
  line-height: 1.2;
  text-align: start;
}

.choices svg { flex: none; width: 1.2em; height: 1.2em; stroke-width: 2.5 }

.choice-number {
  display: grid;
  flex: none;
  place-items: center;
  width: 1.5em;
  height: 1.5em;
  border-radius: 50%;
  background: var(--primary);
  color: var(--primary-foreground);
}

@media (width < 600px) {
  .lead, .choices > :is(button, .button) { font-size: 1.1rem }
  .chosen { font-size: 1em }
}

/* Progress */

.turnout { display: grid; gap: 0.3rem }

.bar {
  height: 1rem;
  overflow: hidden;
  border: var(--bold-line);
  border-radius: 0.5rem;
  background: var(--card);
}

.bar > div { height: 100%; background: var(--primary); print-color-adjust: exact }

.group {
  overflow: hidden;
  border: var(--bold-line);
  border-radius: var(--radius);
  background: var(--card);
}

.group > * { margin: 0; padding-inline: var(--gutter) }

.group > h3 {
  padding-block: 0.4rem;
  border-bottom: var(--bold-line);
  background: var(--selected);
  font-weight: 700;
  break-after: avoid;
}

.group > p { padding-top: 0.5rem }

.group.urgent > h3 {
  background: var(--foreground);
  color: var(--background);
  print-color-adjust: exact;
}

.figures {
  display: grid;
  grid-template-columns: repeat(auto-fit, minmax(min(13rem, 100%), 1fr));
  gap: 0.6rem;
}

.figures > div {
  display: flex;
  flex-direction: column-reverse;
  justify-content: start;
  padding: 0.5rem 0.8rem;
  border-inline-start: 10px solid var(--primary);
  background: var(--selected);
}

.figures dd { margin: 0; font-size: 2.2rem; font-weight: 700; line-height: 1.1 }
.figures dt { font-size: 1rem }

/* Results */

.verdict { align-items: center; font-size: 1.25rem; font-weight: 700; color: var(--primary-text) }
.totals p, .turnout p { margin: 0 0 0.15rem }
.totals { display: grid; gap: 0.8rem; padding: 0; list-style: none }

/* Signing in */

.signed-out { visibility: hidden }
.sign-in-again { border: 0; background: none; box-shadow: none }
.sign-in-again[open] { display: grid; gap: 1rem }
.sign-in-again > .row { order: -1 }
.sign-in-again::backdrop { background: var(--background) }
