# Reviews

## 2027-01-07, at b5f2552 (after `--ink`)
**No bug found.** I tried these on the built program:
- 3,000 random names, mottos, styles, seeds and times, heavy with accents and marks. Each gave well-formed
  SVG or a refusal. A name of 120,000 characters is refused in 3 seconds.
- 600 cartoons with mixed choices, read by a script of my own. Every animation ends as it began. Looked at
  every 10 ms, the standing duck is never on a finished cut, though 8 times it's exactly on the edge of one.
- For the same 600, as a cartoon, `--sign` or `--at`: `--ink` changed the fourth ink and no other byte, and
  the palette's own ink changed nothing.
- Malformed, missing and repeated inks, odd times, control characters, and saving through a link, to a
  folder and over an older picture. A refusal leaves the older picture alone.
- By eye in Chromium: each letter and digit with the bite out of it in two styles, the longest names and
  mottos, and 18 frames of one loop. I tried no other browser.

### For the owner to decide
These look deliberate, but could hurt a shop. The worst is first.
1. **Many dark shop colors can't be had at all.** `Bakery --ink 004225` (racing green) is refused as "too
   light" with every palette. So are `800000` (maroon), `8b0000` and `654321` (dark brown). The ticket lists
   no such refusal, though the name has to stay readable. With teal, the green has a contrast of 7.7 with the
   yellow behind the name, and fails only against the letters' shading, by 2.8 to 3. This is NOTES.md's open
   question.
2. **Another seed can lose a shop its ink.** `Bakery --ink 003366` (navy) works with `--seed 2`, but is
   refused with seeds 1 and 3 to 6, which pick other palettes. The refusal does say to add `--palette teal`.
3. **№ gets a full-size O.** `"Cafe №1" --sign` reads CAFE NO1, with no warning, while `"Cafe Nº1"` keeps its
   small raised º. A test asks for this, but NOTES.md doesn't mention №, and says that other raised characters
   are refused "since full size would change the name". Should it be carved as Nº?
4. **Accents blur in the longest names,** as README.md warns. With `Őz Õz Öz Ôz` seven times over and
   `--lettering plain`, Ő and Õ are hard to tell apart, and the name is accepted with no warning.

## 2027-01-07, at 7eec005 (where the last review didn't look)
**Three bugs found,** all in where a name's lines break. I tried these on the built program:
- By eye in Chromium: about 80 names with punctuation inside a word, as real shops write it; the bite out of
  Ơ, Ư and Ø in all four styles; mottos with quotes and brackets; and 24 frames of chases with odd names, such
  as a lone `I` or three lines of marks above the only letter.
- 1,000 random names and 64-bit seeds, each with and without `|`, a motto and lettering. In the 884 pairs that
  weren't refused, the gags left the same marks, and the name in lowercase with its accents typed apart gave
  the same sign.
- Every kind of space in a name and its title, odd spellings of seeds and times, values that start with a dash,
  and output to a full device or a missing folder.

### Bugs
The worst is first. Each exits with 0 and gives no warning. A shop can get around each with `|`.

1. **A minus sign is parted from its number after a bracket or a quote.** `"Frozen (-18°C) Foods" --sign` gives

       FROZEN (-
       18°C) FOODS

   so the sign seems to say 18°C. `(-18°C)` should stay on one line, since NOTES.md says that a name breaks
   "not after a minus sign". Seeds 1 to 4 all do it. So do `'Ice Bar "-18°" Berlin'` and
   `"Outlet (-70%) Store"`. With no brackets, `"Frozen -18°C Foods"` is right.
2. **A line can start with a comma or a closing bracket.** `"Huber Obst-, Wein- und Gartenbau" --sign` gives

       HUBER OBST-
       , WEIN- UND
       GARTENBAU

   The comma should stay with `OBST-`. NOTES.md allows a break at a hyphen, but no shop would hang this, and
   it's the usual way to list trades in German. Four of the 20 such names in one batch did it, among them
   `"Meyer Garten-, Tief- und Straßenbau"`. `"Meyer (Fahrrad-)Werkstatt"` has `)WERKSTATT` as its second line.
3. **A short word is split when slashes join it to others.** `"Boulangerie/Pâtisserie/Chocolaterie" --sign` gives

       BOULANGERIE
       /PÂTISSERIE/C
       HOCOLATERIE

   Each of the three words should be whole. NOTES.md says that a name breaks "inside a word only if that word
   is too long for any line", and CHOCOLATERIE fits on one. The note doesn't say what a word is, but a reader
   sees three here, and not one.

### For the owner to decide
1. **A Turkish i loses its dot.** `"Şirin Simit"` is carved as ŞIRIN SIMIT, where Turkish needs ŞİRİN SİMİT.
   I is another letter there, so `Sıkı` and `Siki` get the same sign. The program can't know the language, and
   typing İ works. But README.md lists Turkish, and doesn't say to do that. Should it?
2. **A no-break space or hyphen is broken at like any other.** `"Café 10 000 Lacs"`, with U+00A0 in the number,
   gives CAFÉ 10 above 000 LACS. `"The Coca‑Cola Shop"`, with U+2011, breaks after COCA-. Should they hold?
