# Reviews

## 2027-01-07, at b5f2552 (after `--ink`)
**No bug found.** I tried these on the built program:
- 3,000 random names, mottos, styles, seeds and times, heavy with accents and marks. Each gave well-formed
  SVG or a refusal. A name of 120,000 characters is refused in 3 seconds.
- 600 cartoons with mixed choices, read by a script of my own. Every animation ends as it began. Looked at
  every 10 ms, the standing duck is never on a finished cut, though 8 times it's exactly on the edge of one.
- For the same 600, as a cartoon, `--sign` or `--at`: `--ink` changed the fourth ink and no other byte, and
  the palette's own ink changed nothing.
- Malformed, missing and repeated inks, odd times, control characters, and saving through a link, to a
  folder and over an older picture. A refusal leaves the older picture alone.
- By eye in Chromium: each letter and digit with the bite out of it in two styles, the longest names and
  mottos, and 18 frames of one loop. I tried no other browser.

### For the owner to decide
These look deliberate, but could hurt a shop. The worst is first.
1. **Many dark shop colors can't be had at all.** `Bakery --ink 004225` (racing green) is refused as "too
   light" with every palette. So are `800000` (maroon), `8b0000` and `654321` (dark brown). The ticket lists
   no such refusal, though the name has to stay readable. With teal, the green has a contrast of 7.7 with the
   yellow behind the name, and fails only against the letters' shading, by 2.8 to 3. This is NOTES.md's open
   question.
2. **Another seed can lose a shop its ink.** `Bakery --ink 003366` (navy) works with `--seed 2`, but is
   refused with seeds 1 and 3 to 6, which pick other palettes. The refusal does say to add `--palette teal`.
3. **№ gets a full-size O.** `"Cafe №1" --sign` reads CAFE NO1, with no warning, while `"Cafe Nº1"` keeps its
   small raised º. A test asks for this, but NOTES.md doesn't mention №, and says that other raised characters
   are refused "since full size would change the name". Should it be carved as Nº?
4. **Accents blur in the longest names,** as README.md warns. With `Őz Õz Öz Ôz` seven times over and
   `--lettering plain`, Ő and Õ are hard to tell apart, and the name is accepted with no warning.
