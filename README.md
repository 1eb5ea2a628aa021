# Hold Still, Duck

Name a shop, and get an endlessly looping SVG cartoon of someone trying to print its sign. It's a
reduction linocut in four inks, but the duck on the block is alive, and every dodge ends up in the
print. A loop lasts about 75 seconds. It needs no script or font, so it plays in a browser or an `<img>`.

    stet release -o out/hold-still-duck

    out/hold-still-duck "Rosa's Bakery" > duck.svg
    out/hold-still-duck "Fish & Chips" --seed 6 -o duck.svg          # another chase
    out/hold-still-duck "Fish & Chips" --seed 6 --sign -o sign.svg   # just the finished sign
    out/hold-still-duck "Fish & Chips" --seed 6 --at 21.5s -o frame.svg

The seed, which is 1 unless you give one, picks the gags and their order, the palette, the lettering
and the motto. A name can have the Latin letters and accents of most European languages, Turkish and
Vietnamese, digits, and `& . , ' " ! ? ¡ ¿ : ; - · _ = + / ( ) * # % @ $ £ € º ª ° №`. It can be about
120 characters long, or less with many accents. Near that limit the letters' outline is dashed, and fine marks
such as those of Ő and Õ can look alike. The name is carved in capitals, and a lowercase i becomes I, so a
Turkish name needs İ typed.

Lines break at spaces, hyphens and dashes. A minus sign stays with its number, as in `(-18°C)`, and a hyphen
with the marks that close it, as in `Obst-,`. A word that's too long for any line breaks after marks such as
`/` and `+`, and between letters only if that isn't enough. NOTES.md has the exact rules. No-break spaces and
hyphens break like ordinary ones, so use `|` to keep words together.

A name that can't be carved readably is refused with exit code 2. For a character that the font lacks, or
a letter with two accents below it, you get the code of the first one:

    hold-still-duck: can't carve "Ŋ" (U+014A): respell it or leave it out

Soft hyphens, zero-width spaces and the other invisible characters that NOTES.md lists are dropped from a
name, so you can paste one. If it starts with a dash, put it last, after `--`.

## Wording and styling your own sign
    out/hold-still-duck "J. H. Whitaker & Sons | Funeral Directors" --seed 5 \
      --motto "Est. 1887" --palette green --lettering serif --sign -o whitaker.svg
    out/hold-still-duck "Rosa's Bakery" --ink "#2E1503" -o rosa.svg

These work alone or together, in the cartoon, `--sign` and `--at`. Each changes only what it names, and the
seed keeps its gags and whatever you leave to it.

- **`|` in the name** starts a new line, and the name then breaks nowhere else. Put the name in quotes. No
  line can be empty.
- **`--motto TEXT`** replaces the seed's motto. It takes the same characters as a name, but no `|`. It can be
  about 45 characters long, on two lines, or less with accents. The duck's big comma is the first comma that
  has a space after it, and a letter or digit somewhere on each side. If there's none, the big comma stands
  beneath the words. For a motto that starts with a dash, write `--motto=TEXT`.
- **`--palette COLOR`** is `teal`, `red`, `green`, `blue` or `plum`, which is the color of the pond.
- **`--ink COLOR`** replaces the fourth ink, which prints the name, the frame and the big comma. It's six hex
  digits, in either case. A `#` before them is optional, and needs quotes. The color is used exactly, and has
  to be dark, so that the name stands out. Burgundy, racing green and navy all work, and the lightest gray is
  `595959`. A color whose WCAG relative luminance is over 0.1 is refused, whatever the palette or seed.
- **`--lettering STYLE`** is `plain`, `serif`, `italic` or `serif-italic`, for the name. It's never swapped
  for another. If the name is too long in it, the refusal names the first of those that fits.

Every refusal has exit code 2, and prints and saves no picture.

## What's proved
The program keeps a record of each cut and each pressing, and draws the block and the sign from it.

In that record (src/block.stet):
- Lino that's been carved away never comes back.
- Each pressing inks exactly the mirror image of the lino that's left.
- A later ink never lands where an earlier one didn't.

In the drawing (src/sign.stet and src/lino.stet):
- The sign has one layer of ink for each pressing, in order. Each layer is the block's face, mirrored, less
  just the cuts that had been made by then.
- A finished cut is timed to show on the block until the fresh block replaces it. So at each pressing, the
  block has the same cuts as that layer of the sign.

Those proofs are about which cuts go where, and when. Turning that into a picture is only tested: writing the
face and each cut as SVG shapes, writing the timings as animations, drawing a cut that's under way, and putting
the pieces together. The proofs also take on trust how SVG's masks work, and which points are inside a cut.

In what you type (src/pasted.stet, src/hex_color.stet and src/design.stet):
- Cleaning a name or a motto drops the characters on a list of invisible ones, and keeps all the others in
  order. That the list is right, and that the cleaned text is what gets carved, are only tested.
- An ink is read as a color if it's six hex digits, with or without a `#`, and never otherwise. The color has
  those same digits, in lowercase.
- With any palette, an ink is refused as too light just when its luminance is over 0.1. Working out the
  luminance, and that the ink is the one in the picture, are only tested.

It isn't proved that the name and motto can be read, that the duck has lino under it, or that the loop's join
can't be seen. Those are checked as below.

## What's checked on every run
- Every animated value ends the loop as it began.
- No cut or pressing starts before the last one has finished.

## What's only tested
The tests have their own SVG player and painter, so these need no browser. The painter samples a grid of
points, and knows only straight-sided shapes, so it doesn't paint the duck or the printmaker. Over many
seeds, and names of several shapes:
- The sign, after each pressing and from `--sign`, is the inked blocks of the moving cartoon, mirrored
  and stacked.
- No lino comes back in the moving cartoon, and there's lino under the duck whenever it's standing, up
  to the comma. Both are looked at around the start, the middle and the end of each cut.
- Nothing in sight jumps at the join or at the change of block.
- An `--at` frame has the moving cartoon's values at that time, to within rounding, in any time around.
- The name can be read off the painted sign, by dot-matrix pictures that are kept apart from the font.
  A letter may have one dot of 40 wrong, and the bitten one three. Accents aren't read there, but at
  least half of each of their strokes has to be dark.
- º, ª and ° print whole, even beside the letter that's bitten.
- Invisible characters change nothing that the command prints, and a refusal's codes are enough to mend a name.
- In the story, each gag's mark shows in the right ink, and the gouge is at each cut as it's made.
- The longest name that fits is the same for each seed.
- A seed repeats its cartoon, and the next seed moves the duck differently.

For where lines break, against a plain model of the rules, with each pair of marks around a dash or in a long
word, and with generated names:
- A word or a piece of one is split only if it's too long for a line.
- No break parts a minus sign from its number, or a dash from its closing marks, if they can fit on a line.

For a shop's own choices, over generated mottos, lines and seeds:
- The name can be read, the sign is the block's impressions, no lino comes back, and the duck has lino under
  it and ends up on the big comma.
- The motto reads as it was typed, with the big comma in its place. Its letters can be read off the painted
  sign, even at the smallest size, with at most one dot wrong. Its accents are checked for whole strokes.
- There's nothing but pond around the motto's letters and accents, whichever gag is beside them.
- Typed lines are kept, centered and as large as fits, and chosen lettering is never swapped.
- The gags leave the very same marks as with no choices, apart from the bite, which goes with the name's lines.
- An ink gives the picture without it, with that color in place of each use of the fourth ink.

On examples only: a palette changes just the colors, choosing what the seed would have picked gives the same
bytes, № gives the picture of `Nº`, and nine commands give bytes that are on record.

For every character, accent and palette:
- Each character and accent fits its picture in every style. No plain character fits another's, or fits
  its own with a stroke missing. O and 0 share a picture, and a slanted comma below may pass as a cedilla.
- º, ª and ° are under two thirds of a capital's height in every style, with their tops level with its top.
- On a few sample characters, any three accents are carved unless two of them go below.
- The alphabets of 22 languages can be carved. Every character in Unicode is carved as its own capital
  or refused, apart from a list of those that read the same when they're spelled out.
- The inks go from light to dark. A palette's own dark one has a WCAG contrast of at least 4.5 with the paper,
  the yellow and the orange, and at least 3 with the letters' shading.
- A shop's ink that's taken has at least 4.5 with the paper and the yellow, and is darker than the shading.
  That and the limit of 0.1 are tried on about 5,000 colors with each palette.

In Chromium's pixels, for one name and seed, and only if Chromium is installed: both signs equal the inked
blocks mirrored and stacked, no lino comes back, neither the join nor the change of block shows, and eight
`--at` frames match the cartoon. No other browser has been tried.

## Where things are
- design.stet, lettering.stet, motto.stet, font.stet and figures.stet make the shapes, which trace.stet
  outlines. breaks.stet says where a name's lines may end.
- casting.stet picks a seed's gags. story.stet and its parts stage them, as cuts and as tracks of movement.
  A chase is first rehearsed with no choices and with rough line breaks, unless that would make no difference,
  and takes its random numbers from that.
- cartoon.stet draws the story, and reel.stet writes the tracks as SVG animation.
- For tests, player.tests plays an SVG, painter.tests paints it, and reader.tests reads letters by the
  pictures in specimens.txt. A new character in alphabet.txt needs a picture there.
