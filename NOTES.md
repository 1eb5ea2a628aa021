# Notes

## Open questions about the spec
- Is a quote enough to make a minus sign? Only `(`, `/`, `:` and `=` are, once a word has had a letter or digit.
  So `Bar "-18°"` is safe, but `Bar:"-18°"` and `Bar,-18°`, with no space, can break after the dash.

## Rules that must always hold
1. Lino that's been carved away never comes back during a printing.
2. The sign is exactly the block's impressions, mirrored and stacked from light to dark. Nothing is
   on it that we didn't see cut.
3. I can read my shop's name on the finished sign, whatever I chose and whatever the duck got up to. I can't
   mistake º, ª or ° for a full-size O, A or 0, in any style of lettering.
4. I can't see where the loop joins.
5. The duck never stands on lino that isn't there, and it ends up on the big comma.
6. The same name, seed and choices give the same cartoon, and another seed gives another chase.
7. Adding any of these anywhere in a name or a motto changes nothing, in the picture, its title or a refusal:
   U+00AD, U+200B to U+200F, U+202A to U+202C, U+2060, U+FE0E, U+FE0F and U+FEFF. A name that starts with
   a dash may need `--` before it for this.
8. A choice of line breaks, motto, palette, lettering or ink changes only what I chose. The seed keeps its
   gags, their order and places, and whatever I left to it. Choosing the motto, palette, lettering or ink that
   I'd have got anyway gives the same bytes, and a command with no choices makes the picture it always has,
   unless that had a bad line break or a full-size O for №.
9. I can read every word of my motto on the finished sign. It stays in the pond, and no ripple, gag's mark
   or big comma touches its letters or accents.
10. When I give an ink and get a picture, its fourth ink is exactly that color, wherever that ink shows, and
    nothing else in it has changed.
11. An ink that works with one seed or palette works with them all, and I can read my name in it.
12. Unless I typed the break, or a piece is too long for any line, no line break splits a word's letters, parts
    a minus sign from its number, or parts a closing mark from the hyphen before it.

## Other rules
- Every sign has a motto under the name. Unless I give one, it's one of six, such as "OPEN, MOSTLY". Any
  of those that I type is set just as the seed would set it.
- A motto follows the name's rules for capitals, accents, dropped characters and refused characters, and
  needs a letter or digit. A `|` in it is refused. Its refusals say "motto", but a bad name is reported first.
- The big comma is the motto's first comma that has a space straight after it, and a letter or digit
  somewhere on each side. It stands where it was typed, and other commas are of ordinary size. With no such
  comma, the words are centered, and the big comma stands alone beneath them.
- A motto is in plain capitals, whatever the name's lettering. It takes two lines if that makes it larger,
  though two are never as large as a stock motto. It breaks only at a space, and never just before the big
  comma. Ripples that would come near it are left out.
- A motto is too long if its capitals would be under a thirtieth of the block's height, for any name and
  seed. The big comma never shrinks, so there's less room for accents when it stands beneath two lines.
- Zero has no mark, so it differs from O only in width.
- The name is carved in capitals. Its words end at spaces, hyphens and dashes, even no-break ones, and a
  line may end there. A word that fits on a line, such as `24/7`, stays whole.
- A hyphen or dash is a minus sign if no letter or digit comes before it since the last space or the name's
  start, or if it comes straight after `(`, `/`, `:` or `=`. A line doesn't end after one, unless a space or
  `|` follows.
- The closing marks are `, . : ; ! ? ) /`, and a quote or apostrophe with no letter or digit straight after it.
  Any that come straight after a hyphen or dash stay with it, and the line may end after them instead, unless
  it's a minus sign. Only a run of marks that's too long for any line is broken against these two rules.
- A word that's too long for any line may break after `/ + & · , . : ; _`, though not just before a closing
  mark, nor if that mark is straight after a minus sign. Only a piece that's still too long for any line is
  split elsewhere. A minus sign keeps all of its number, as in `-.5`, `-$5` and `-1,000`, if that can fit.
- A lowercase i is carved as I, so a Turkish name needs İ typed.
- Each `|` in a name starts a new line, and such a name breaks nowhere else. Spaces beside it are ignored,
  and in the title it's one space. The lines are centered, with one height of capital, as large as fits. An
  empty line is refused, even at the start or the end.
- A name is too long if its capitals would be under a twentieth of the block's height in every style of
  lettering. One that's too long only in the seed's style gets another, so the limit is the same for
  every seed. That goes for a name with `|` too.
- A chosen style is never swapped. If the name is too long in it, the refusal names the first of plain,
  serif, italic and serif-italic that fits, if any does.
- An ink is too light just when its WCAG relative luminance is over 0.1. That keeps it darker than every third
  ink, with a contrast of 4.5 against the paper and the yellow. The refusal asks for a darker color, and names
  no palette. The palettes' own fourth inks also have 4.5 against the orange, and 3 against the third ink.
- An ink that isn't six hex digits, or is left out after `--ink`, is refused before the name is looked at. One
  that's too light is reported after a bad name or motto.
- An unknown palette or style is refused with the list of known ones. Every refusal has exit code 2, and
  prints and saves no picture.
- The gags' details are the seed's too, such as the word that the duck answers back with and the tilt of
  its stars. But the bite is out of the last letter of the top line that has one, so it moves if a choice
  changes that line.
- º, ª and ° are carved small, with their tops level with the capitals'. º and ª have a bar under them,
  and ° has none. One with an accent is refused. № is carved just as `Nº` is, but stays as it is in the title.
- Ligatures, Roman numerals and letters in fancy typefaces are spelled out in plain capitals. Other raised,
  lowered and circled characters, such as ², ₂, ™ and ®, are refused, since full size would change the name.
- A name is never printed with a gap in it. One with a character that the font lacks, such as « », [ ] or
  Ŋ, is refused. The refusal quotes the first such character with its accents, and gives their codes in
  the order typed. A control character is quoted as an escape, such as `\x1b`. So is a byte that isn't
  UTF-8, whose code is only a stand-in.
- A letter can have several accents above it, but only one below. One with two below is refused in the
  same way, and so is a digit or a mark with two. Ơ and Ư take a dot below, but no cedilla or ogonek.
- A name needs at least one letter or digit, since the duck has to hide behind one, and only those are
  bitten. º, ª and ° don't count, and nor does any kind of apostrophe.
- Every chase has the duck's portrait, the swipes, the wing, the three feet, the bite and one
  flattening, and two more gags out of five. The first two inks are always a yellow and an orange.
- The duck itself never prints, even when it's under the sheet. Only what's cut from the block does.
  `--sign` shows the sign before the duck jumps into it.
- A viewer that can't animate shows the duck on the comma, beside the finished sign.
- `--at` shows what the moving cartoon does at that time. A time that is past the end of the loop is in
  a later time around.
- If the picture can't be saved, the exit code is 1.
