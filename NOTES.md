# Notes

## Open questions about the spec
- A name such as "-5° Bar" is taken for an option if it has a dropped character straight after its opening
  dash, and the message says to put `--` before it. With `--`, rule 7 holds. Is that enough? The
  alternative is to let any name start with a dash, but then a mistyped option can become the name, and
  `-oFILE` and `-s3` stop working.

## Rules that must always hold
1. Lino that's been carved away never comes back during a printing.
2. The sign is exactly the block's impressions, mirrored and stacked from light to dark. Nothing is
   on it that we didn't see cut.
3. I can read my shop's name on the finished sign, whatever the duck got up to. I can't mistake º, ª or °
   for a full-size O, A or 0, in any style of lettering.
4. I can't see where the loop joins.
5. The duck never stands on lino that isn't there, and it ends up on the comma.
6. The same name and seed give the same cartoon, and another seed gives another chase.
7. Adding any of these anywhere in a name changes nothing, in the picture, its title or a refusal:
   U+00AD, U+200B to U+200F, U+202A to U+202C, U+2060, U+FE0E, U+FE0F and U+FEFF.

## Other rules
- Every sign has a short motto under the name, such as "OPEN, MOSTLY", which supplies the duck's comma.
- Zero has no mark, so it differs from O only in width.
- The name is carved in capitals. It breaks at spaces, hyphens and dashes, but not after a minus sign,
  and inside a word only if that word is too long for any line.
- A name is too long if its capitals would be under a twentieth of the block's height in every style of
  lettering. One that's too long only in the seed's style gets another, so the limit is the same for
  every seed.
- º, ª and ° are carved small, with their tops level with the capitals'. º and ª have a bar under them,
  and ° has none. One with an accent is refused.
- Ligatures, Roman numerals and letters in fancy typefaces are spelled out in plain capitals. Other raised,
  lowered and circled characters, such as ², ₂, ™ and ®, are refused, since full size would change the name.
- A name is never printed with a gap in it. One with a character that the font lacks, such as « », [ ] or
  Ŋ, is refused. The refusal quotes the first such character with its accents, and gives their codes in
  the order typed. A control character is quoted as an escape, such as `\x1b`. So is a byte that isn't
  UTF-8, whose code is only a stand-in.
- A letter can have several accents above it, but only one below. One with two below is refused in the
  same way, and so is a digit or a mark with two. Ơ and Ư take a dot below, but no cedilla or ogonek.
- A name needs at least one letter or digit, since the duck has to hide behind one, and only those are
  bitten. º, ª and ° don't count, and nor does any kind of apostrophe.
- Every chase has the duck's portrait, the swipes, the wing, the three feet, the bite and one
  flattening, and two more gags out of five. The first two inks are always a yellow and an orange.
- The duck itself never prints, even when it's under the sheet. Only what's cut from the block does.
  `--sign` shows the sign before the duck jumps into it.
- A viewer that can't animate shows the duck on the comma, beside the finished sign.
- `--at` shows what the moving cartoon does at that time. A time that is past the end of the loop is in
  a later time around.
- If the picture can't be saved, the exit code is 1.
