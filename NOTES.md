# Notes

## Rules that must always hold
1. Lino that's been carved away never comes back during a printing.
2. The sign is exactly the block's impressions, mirrored and stacked from light to dark. Nothing is
   on it that we didn't see cut.
3. I can read my shop's name on the finished sign, whatever I chose and whatever the duck got up to. An ink
   that works with one seed or palette works with them all. I can't mistake º, ª or ° for a full-size O, A
   or 0, in any style of lettering.
4. I can read every word of my motto on the finished sign. It stays in the pond, and no ripple, gag's mark
   or big comma touches its letters or accents.
5. I can't see where the loop joins.
6. The duck never stands on lino that isn't there, and it ends up on the big comma.
7. The same name, seed and choices give the same cartoon, and another seed gives another chase.
8. A choice of line breaks, motto, palette, lettering or ink changes only what I chose, and my ink is exactly
   that color wherever the fourth ink shows. The seed keeps its gags, their order, places and details, and
   whatever I left to it. Choosing the motto, palette, lettering or ink that I'd have got anyway gives the
   same bytes.
9. Adding any of these anywhere in a name or a motto changes nothing, in the picture, its title or a refusal:
   U+00AD, U+200B to U+200F, U+202A to U+202C, U+2060, U+FE0E, U+FE0F and U+FEFF. A name that starts with
   a dash may need `--` before it for this.
10. Unless I typed the break, or a piece is too long for any line, no line break splits a word's letters, parts
    a minus sign from its number, or parts a closing mark from the hyphen before it.

## Other rules

### Where a name's lines end
- A word ends at a space, and after a hyphen or dash that isn't a minus sign. A line may end there. A word
  that fits on a line, such as `24/7`, stays whole.
- A hyphen or dash is a minus sign if no letter or digit comes before it since the last space or the name's
  start, or if it comes straight after `(`, `/`, `:` or `=`. So the dash in `Bar:"-18°"` or `Bar,-18°` is an
  ordinary hyphen. A line doesn't end after a minus sign, unless a space or `|` follows.
- The closing marks are `, . : ; ! ? ) /`, and a quote or apostrophe with no letter or digit straight after it.
  Any that come straight after a hyphen or dash stay with it, and the line may end after them instead, unless
  it's a minus sign. Only a run of marks that's too long for any line is broken against these two rules.
- A word that's too long for any line may break into pieces after `/ + & · , . : ; _`, though not just before a
  closing mark, nor if that mark is straight after a minus sign. Only a piece that's still too long for any line
  is split elsewhere. A minus sign keeps all of its number, as in `-.5`, `-$5` and `-1,000`, if that can fit.
- Spaces beside a `|` are ignored, and in the title it's one space. The lines are centered, with one height of
  capital, as large as fits. A `|` at the start or the end makes an empty line, and so is refused.

### Characters
- º, ª and ° are carved small, with their tops level with the capitals'. º and ª have a bar under them,
  and ° has none. One with an accent is refused. № is carved just as `Nº` is, but stays as it is in the title.
- Zero has no mark, so it differs from O only in width.
- Ligatures, Roman numerals and letters in fancy typefaces are spelled out in plain capitals. Other raised,
  lowered and circled characters, such as ², ₂, ™ and ®, are refused, since full size would change the name.
- A character can have several accents above it, but only one below. Ơ and Ư take a dot below, but no cedilla
  or ogonek.
- A name needs at least one letter or digit, since the duck has to hide behind one, and only those are
  bitten. º, ª and ° don't count, and nor does any kind of apostrophe.

### Mottos
- Every sign has a motto under the name. Unless I give one, it's one of six, such as "OPEN, MOSTLY".
- A motto follows the name's rules for capitals and characters, and needs a letter or digit.
- The big comma stands where it was typed, and other commas are of ordinary size. When it stands alone beneath
  the words, they're centered.
- A motto is in plain capitals, whatever the name's lettering. It takes two lines if that makes it larger,
  though two are never as large as a stock motto. It breaks only at a space, and never just before the big
  comma. Ripples that would come near it are left out.

### Inks
- Any ink that's taken is darker than every third ink, and has a WCAG contrast of 4.5 against the paper and the
  yellow. The palettes' own fourth inks also have 4.5 against the orange, and 3 against the third ink.
- The first two inks are always a yellow and an orange.

### The chase
- Every chase has the duck's portrait, the swipes, the wing, the three feet, the bite and one
  flattening, and two more gags out of five.
- A gag's details are such things as the word that the duck answers back with and the tilt of its stars. The bite
  is out of the last letter of the top line that has one, so it moves if a choice changes that line.
- The duck itself never prints, even when it's under the sheet. Only what's cut from the block does.
  `--sign` shows the sign before the duck jumps into it.
- A viewer that can't animate shows the duck on the comma, beside the finished sign.
- `--at` shows what the moving cartoon does at that time. A time that is past the end of the loop is in
  a later time around.

### Refusals
- A name is too long if its capitals would be under a twentieth of the block's height in every style of
  lettering. One that's too long only in the seed's style gets another, so the limit is the same for
  every seed. That goes for a name with `|` too.
- A motto is too long if its capitals would be under a thirtieth of the block's height, for any name and
  seed. The big comma never shrinks, so there's less room for accents when it stands beneath two lines.
- A character that can't be carved is quoted with its accents, and their codes are in the order typed. A control
  character is quoted as an escape, such as `\x1b`. So is a byte that isn't UTF-8, whose code is only a stand-in.
- A motto's refusals say "motto". An unknown palette or style is refused with the list of known ones. The
  refusal of a light ink asks for a darker color, and names no palette.
- An ink that isn't six hex digits, or is left out after `--ink`, is reported first. Then comes a bad name, then
  a bad motto, and then an ink that's too light.
- If the picture can't be saved, the exit code is 1.
