# Notes

## Rules that must always hold
1. My child never sees anything that we skipped, or anything that needs what isn't drawn, stand-ins included.
2. Every other step is there, unless it's in an option that wasn't picked. It's there once, in the order that it will happen.
3. Paths never cross, and never run over a picture.
4. Every choice joins up again before the finish, and is never split by a turn or a page.
5. A break comes back to the very point that it left.
6. Arrows show which way each row goes.
7. Of a step and its stand-ins, my child sees the first that isn't ruled out, and no other. Its place is empty only if every one of them is ruled out.
8. Pages are never saved with something essential missing.
9. A choice that we've settled is never offered to my child, and nothing from its other options is on the pages.
10. A note at the end of a line never changes the pages or the report.
11. My child never sees a word cut between letters when its parts between hyphens each fit.

## Other rules that a user would notice

### The file
- A line ends at any of Unicode's line breaks, including a lone CR and a word processor's soft return.
- Names ignore case, and errors give them in lower case. No two steps, stand-ins or breaks share one.
- Since a break may not be taken, nothing can need it, and it has no check box.
- Only blank lines and comments may come between a step and its `instead`, so a `title` or a `skip` there is a mistake. An `instead` with no step anywhere above it gets that same error, even after a commented-out step.

### What's left out
- A card needs only what it says that it needs, even if it's of no use alone. So a stand-in doesn't take on its step's needs. It may need that step, but then it can never be drawn.
- Neither `needs` nor `essential` decides which option the child takes on the day.
- An option that has no step left is dropped with its breaks, even if it was picked. A choice with one option left is drawn as plain steps, and one with none disappears.

### Errors
- A run gives one error, and these come in order:
  1. Any mistake in the file but the next two.
  2. A detail after the colon. Of several, it's the leftmost on the earliest line.
  3. A stand-in, or a step that has one, that needs a stand-in.
  4. A skip that matches nothing.
  5. The first bad pick, in the order given. A clash names the earliest pick that it clashes with.
  6. The first essential that would be lost.
  7. No step is left.
- After any refusal, the folder is as it was.

### The pages
- Every page starts at its top left, and ends at a sign that names the next page.
- Staff can't word a choice's question, which could name a skipped option. The sign always says "I choose", and the signs and page numbers are always in English.
- A card grows downward to hold its words. A choice that's longer than a row, or a choice or a card that's taller than a page, shrinks every page until it fits, without limit, and the command says so.
- On a card or in a title, a word that fits a line stays whole. A wider one is broken after a hyphen, and only a part that's still too wide is broken between letters. No word gains a space within a line.
- U+2010 and the non-breaking U+2011 count as hyphens, and dashes don't. If a part only fits without its hyphen, the hyphen stays with it and reaches into the margin.
- Soft hyphens (U+00AD) are ignored in cards' words, titles and comments, and refused in a name. Other invisible characters, such as a zero-width space, are kept, but never get a word cut between letters.

### The folder
- If the folder has a page-N.svg, in capitals or not, that this program didn't draw, nothing is saved. A page that it did draw is known by its first line, and is replaced even if the rest was edited since.
- The old pages are removed before the new ones are saved, so a run that's cut short may leave some pages missing. It may also leave a hidden, unfinished page, which the next run removes.
