# Haircut Picture Path

Lays out a child's salon visit as a winding picture path, on large SVG pages to print or send. Steps have a picture and a check box, choices split and rejoin, and breaks are side loops. What the child prefers to skip is left out, along with all that depends on it.

## Running it
Build it with `stet build`, and then:

```sh
tmp/main draw examples/haircut.visit -o tmp/usual
tmp/main draw examples/haircut.visit -o tmp/sam --title "Sam's haircut" --skip clippers --skip dryer
tmp/main pictures > tmp/pictures.svg
```

`draw` saves page-1.svg, page-2.svg and so on, in place of any pages that it drew in that folder before, and says what it left out and why. `--paper` is a3 (the default), a4, letter or tabloid, and `--across` is how many steps fit in a row (4). `pictures` shows the 32 built-in pictures with their names.

It exits with 1 for a mistake in the visit, 2 for a wrong option or a file that can't be read, and 3 if the pages or the report can't be written.

## Writing a visit
```text
# A line that starts with # is a comment.
title Sam's haircut

step cape: I wear a cape
step wash: Warm water on my hair
step towel, needs wash: A towel pats it dry
break toy: I can cuddle my toy
choice
  step scissors: Scissors go snip, snip
or
  step ears, picture headphones, needs clippers: I put on ear defenders
  step clippers: Clippers buzz and tickle
end
step home: We go home

skip wash
```

- A **step** or a **break** has a one-word name, and after the colon, the words that the child sees. It shows the picture that has its name, unless `picture` picks another. A break with neither shows `pause`.
- **needs** lists the steps that it depends on, with spaces between them. If any of those is left out, so is this one.
- A **choice** has two or more options, with `or` between them. An option has at least one step, and may have breaks and choices of its own.
- **skip**, like `--skip`, names steps, breaks or pictures to leave out. A name that matches nothing is refused, in case it's misspelled.

## What's proved, and what's tested
Proved, of skipping and then laying out any visit that isn't refused:
- No card is laid out for a step or a break that's skipped, or that needs a skipped step, directly or through others.
- Every other step is kept, in the order that it was written, and gets a card.

Only tested:
- Reading the file and the options, passing them on to those two stages, which visits are refused, fitting the words to a card, and turning the layout into SVG.
- That breaks are kept and come back to the point that they left, that each step stays in its own option, and that every choice rejoins before a turn, a new page or the finish. The tests make up visits, follow the path in their SVG, and compare it with a model of the spec.
- That no paths cross or run over a picture, and that arrows point the right way in every row. These are measured in the same SVG.
- That an earlier run's pages are never found among the new ones, even after a crash or with two runs at once.

Words are fitted to their cards by an estimate of Arial's widths, so a much wider font may overflow them.
