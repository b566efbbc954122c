// All of the style of a paper and its key.
//
// It's copied into both files, comment and all, and an old command has to keep its bytes. So a rule
// that only some files need comes after the common ones, in an element of its own, even where it
// undoes one of them.
import markup

const common: Html = `
  <style>
  /* No paper size is set. Each page takes at most 180 by 250 mm, which fits both A4 and US Letter. */
  @page { margin: 12mm; }
  body { margin: 0; color: #1d2733; font: 11pt Helvetica, Arial, sans-serif; }
  section { width: 180mm; margin: 0 auto; }
  section + section { break-before: page; }
  h1, h2, p { margin: 0; }
  h1 { font-size: 16pt; }
  h2 { font-size: 12pt; }
  svg { display: block; width: auto; }
  header { display: flex; flex-wrap: wrap; align-content: start; align-items: baseline; height: 15mm; }
  .name { display: flex; flex: 1; margin-left: 12mm; }
  .name::after { content: ""; flex: 1; margin-left: 2mm; border-bottom: 1px solid; }
  .options { width: 100%; margin-top: 1mm; color: #5b6675; font-size: 9pt; }
  .question, .key { break-inside: avoid; }
  .question { display: flex; height: 117mm; }
  .question h2 { width: 30mm; padding-top: 4mm; }
  .question svg { height: 117mm; }
  .key h2 { height: 8mm; }
  .key svg { height: 240mm; }
  .answers { margin: 6mm 0 0; padding: 0; list-style: none; font-size: 14pt; }
  .answers { display: grid; grid: repeat(25, 8.5mm) / auto-flow 45mm; }
  @media screen { section { margin: 12mm auto; } }
  </style>

  `

// Without its padding, a question's number lines up with its title.
pub const for_paper: Html = "{common}<style>.question h2 \{ padding-top: 0; }</style>\n"

pub const for_key: Html = common

// A hundred letters don't fit on the line of options, so they have to wrap.
pub const for_key_with_letters: Html =
  "{common}<style>.options \{ overflow-wrap: anywhere; }</style>\n"
