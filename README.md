# Hold Still, Duck

Give this program the name of a shop, and it makes a looping SVG cartoon of someone trying to print the shop's
sign. The sign is a reduction linocut: one block is carved, inked and pressed four times, and loses more lino
before each darker color. But the duck on the block is alive, and every dodge ends up in the print.

A loop lasts about 75 seconds. It needs no script or font, so it plays in a browser or an `<img>`. You can also
get the finished sign by itself.

## Making a cartoon and a sign
Run these in the project's folder, and then open duck.svg and sign.svg in a browser.

    stet build -o out/hold-still-duck
    out/hold-still-duck "Rosa's Bakery" -o duck.svg
    out/hold-still-duck "Rosa's Bakery" --sign -o sign.svg

Without `-o`, the SVG goes to standard output. `--at 21.5s` draws just the frame at that time. To ship the
program, build it with `stet release` in place of `stet build`, which also runs the proofs and the tests.

For another chase, add a seed such as `--seed 6`. The seed is 1 unless you give one. It picks the gags and their
order, the palette, the lettering and the motto.

## What a name can have
A name can have the Latin letters and accents of most European languages, Turkish and Vietnamese, digits, and
`& . , ' " ! ? ¡ ¿ : ; - · _ = + / ( ) * # % @ $ £ € º ª ° №`. It's carved in capitals, and a lowercase i becomes
I, so a Turkish name needs İ typed. Soft hyphens, zero-width spaces and the other invisible characters that
NOTES.md lists are dropped, so you can paste a name. If it starts with a dash, put it last, after `--`.

A name can be about 120 characters long, or less with many accents. Near that limit the letters' outline is dashed,
and fine marks such as those of Ő and Õ can look alike.

Lines break at spaces, hyphens and dashes. No-break spaces and hyphens break like ordinary ones, so to keep words
together, choose the lines yourself with `|`. A minus sign stays with its number, as in `(-18°C)`, and a hyphen
stays with the marks that close it, as in `Obst-,`. A word that's too long for any line breaks after marks such
as `/` and `+`, and between letters only if that isn't enough. NOTES.md has the exact rules.

A name that can't be carved readably is refused, and is never printed with a gap in it. For a character that the
font lacks, or one with two accents below it, you get the code of the first one:

    hold-still-duck: can't carve "Ŋ" (U+014A): respell it or leave it out

Every refusal has exit code 2, and prints and saves no picture.

## Wording and styling your own sign
    out/hold-still-duck "J. H. Whitaker & Sons | Funeral Directors" --seed 5 \
      --motto "Est. 1887" --palette green --lettering serif --sign -o whitaker.svg
    out/hold-still-duck "Rosa's Bakery" --ink "#2E1503" -o rosa.svg

These choices work alone or together, in the cartoon, `--sign` and `--at`. Each changes only what it names, and
the seed keeps its gags and whatever you leave to it.

- **`|` in the name** starts a new line, and the name then breaks nowhere else. Put the name in quotes. No
  line can be empty.
- **`--motto TEXT`** replaces the seed's motto. It takes the same characters as a name, but no `|`. It can be
  about 45 characters long, on two lines, or less with accents. The duck's big comma is the first comma that
  has a space straight after it, and a letter or digit somewhere on each side. If there's none, the big comma
  stands beneath the words. For a motto that starts with a dash, write `--motto=TEXT`.
- **`--palette COLOR`** is `teal`, `red`, `green`, `blue` or `plum`, which is the color of the pond.
- **`--ink COLOR`** replaces the fourth ink, which prints the name, the frame and the big comma. It's six hex
  digits, in either case. A `#` before them is optional, and needs quotes. The color is used exactly, and has
  to be dark, so that the name stands out. Burgundy, racing green and navy all work, and the lightest gray is
  `595959`. A color is refused just when its WCAG relative luminance is over 0.1, whatever the palette or seed.
- **`--lettering STYLE`** is `plain`, `serif`, `italic` or `serif-italic`, for the name. It's never swapped
  for another. If the name is too long in it, the refusal names the first of those that fits, if any does.

## What's proved, and what's only tested
The program keeps a record of each cut and each pressing, and draws both the block and the sign from it. It's
proved that in this record carved lino never comes back, each pressing inks exactly the mirror image of the lino
that's left, and a later ink never lands where an earlier one didn't. It's also proved that the sign has one layer
for each pressing, in order, with just the cuts that were timed to show on the block at that moment.

Those proofs say which cuts go where, and when. Turning them into SVG shapes and animations is only tested, and
the proofs take on trust how SVG's masks work and which points are inside a cut.

Three things are proved about what you type:
- Cleaning a name or a motto drops the characters on a list of invisible ones, and keeps all the others in
  order. That the list is right, and that the cleaned text is what gets carved, are only tested.
- An ink is read as a color just when it's six hex digits, with or without a `#`, and it keeps those digits.
- With any palette, an ink is refused as too light just when its luminance is over 0.1. Working out the
  luminance, and that the ink is the one in the picture, are only tested.

On every run, the program checks that each animated value ends the loop as it began, and that no cut or pressing
starts before the last one has finished.

Everything else is only tested. That includes that the name and the motto can be read, that the duck always has
lino under it, that the loop's join can't be seen, that lines break by the rules, and that a choice changes only
what it names. The tests play and paint the SVG themselves, for many seeds, names and mottos, and read the letters
off the painted sign. They sample a grid of points, forgive a dot or so in each letter, and don't paint the duck or
the printmaker. If Chromium is installed, one cartoon is also checked in its pixels. No other browser has been tried.

To run all of this, use `stet prove --thorough` and then `stet test --thorough --scripts`.

## Where things are
- main.stet is the command, and refusals.stet has the words of its refusals.
- design.stet makes the sign's shapes, with lettering.stet, motto.stet and font.stet, and trace.stet outlines
  them. breaks.stet says where a name's lines may end, and palette.stet has the colors.
- casting.stet picks a seed's gags. story.stet and its parts stage them, as tracks of movement and as cuts, which
  block.stet records. Read rehearsal.stet before you add a gag, since it keeps a shop's choices from changing them.
- cartoon.stet draws the story, sign.stet draws the print, and reel.stet writes the tracks as SVG animation.
- The command's tests are in main.tests, choices.tests, refusals.tests and pasted.tests. To look at a picture,
  player.tests plays an SVG, painter.tests paints it, and reader.tests reads letters by the pictures in
  specimens.txt. A new character in alphabet.txt needs a picture there.
