# Hold Still, Duck

Name a shop, and get an endlessly looping SVG cartoon of someone trying to print its sign. It's a
reduction linocut in four inks, but the duck on the block is alive, and every dodge ends up in the
print. A loop lasts about 75 seconds. It needs no script or font, so it plays in a browser or an `<img>`.

    stet release -o out/hold-still-duck

    out/hold-still-duck "Rosa's Bakery" > duck.svg
    out/hold-still-duck "Fish & Chips" --seed 6 -o duck.svg          # another chase
    out/hold-still-duck "Fish & Chips" --seed 6 --sign -o sign.svg   # just the finished sign
    out/hold-still-duck "Fish & Chips" --seed 6 --at 21.5s -o frame.svg

The seed, which is 1 unless you give one, picks the gags and their order, the palette, the lettering
and the motto. A name can have Latin letters with accents, digits and common punctuation, up to about
120 characters. One that can't be carved readably is refused with exit code 2.

## What's proved
These are about the record of cuts and pressings that both the block and the sign are drawn from
(src/block.stet). Drawing that record is only tested.
- A point of the block that's been carved away stays carved away.
- Each impression inks exactly the mirror image of the lino that's left when it's pressed.
- A later ink never lands where an earlier one didn't.

## What's checked on every run
- Every animated value ends the loop as it began.

## What's only tested
- Over many seeds, and names of several shapes: the name stays readable, each gag's mark shows in the
  right ink, the duck stands only on lino and ends up on the comma, and the sign's inks are masked by
  the same paths as the block.
- In Chromium's pixels, for one name and seed: the sign equals the inked blocks mirrored and stacked,
  no lino comes back, and neither the join nor the change of block shows. No other browser has been tried.

## Where things are
- design.stet, lettering.stet, font.stet and figures.stet make the shapes, which trace.stet outlines.
- casting.stet picks a seed's gags. story.stet and its parts stage them, as cuts and as tracks of movement.
- cartoon.stet draws the story, and reel.stet writes the tracks as SVG animation.
