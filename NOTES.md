# Notes

## Open questions about the spec
- Is `# Step down # Mum says: slowly` a commented-out step? For now it isn't, since its only colon is in a note: rule 10 holds.
- May two small flaws be mended, though that changes pages that have no reported fault? An invisible character other than a soft hyphen can make a line end early. And a title's word that's cut between letters has a space there in a browser's tab. For now both stay.

## Rules that must always hold
1. My child never sees anything that we skipped, or anything that needs what isn't drawn, stand-ins included.
2. Every other step is there, unless it's in an option that wasn't picked. It's there once, in the order that it will happen. A stand-in is only there if it's the first that can take its step's place.
3. Paths never cross, and never run over a picture.
4. Every choice joins up again before the finish, and is never split by a turn or a page.
5. A break comes back to the very point that it left.
6. Arrows show which way each row goes.
7. My child sees a step or one stand-in for it, never both and never two, and its place is empty only if every one of them is ruled out.
8. Pages are never saved with something essential missing.
9. A choice that we've settled is never offered to my child, and nothing from its other options is on the pages.
10. A note at the end of a line never changes the pages or the report.
11. My child never sees a word cut between letters when its parts between hyphens each fit.

## Other rules that a user would notice
- An option that has no step left is dropped, along with its breaks. A choice with one option left is drawn as plain steps, and one with none disappears.
- A step that's only useful beside another stays unless it says that it `needs` that one.
- A need only decides what's left out, and not which option the child may take. Nor does `essential`: an essential step in an option has to be drawn, but the child may take another option on the day.
- A pick settles its choices even if its own step is skipped or left out. If the picked option has no step left, it's dropped with its breaks, and the other options don't come back.
- Picks are checked in the order given. The first bad one is the first that names no step inside a choice, or clashes with an earlier pick, and a clash names the earliest such pick. Errors give names in lower case, as they do for skips.
- A bad pick is reported ahead of a lost essential, and of there being no steps.
- A stand-in doesn't take on its step's needs. It may need that step, but then it can never be drawn.
- A `title` or a `skip` line between a step and an `instead` is a mistake, like any other line that isn't blank or a comment.
- An `instead` with no step anywhere above it gets the usual error for a stray one, even after a commented-out step.
- A detail after the colon is only reported once the file has no other mistake, apart from the next one here. Of several, it's the leftmost on the earliest line.
- A stand-in, or a step that has one, that needs a stand-in is only reported once the file has no other mistake.
- Staff can't word a choice's question, which could name a skipped option. The sign always says "I choose", and the signs and page numbers are always in English.
- A visit with no step left is refused. After any refusal, the folder is as it was.
- A line of the file ends at any of Unicode's line breaks, including a lone CR and a word processor's soft return.
- Names ignore case, and no two steps, stand-ins or breaks share one. Only a step or a stand-in can be needed, since a break may not be taken.
- A break has no check box, for the same reason.
- A card grows downward to hold its words.
- On a card or in a title, a word that fits a line stays whole. A wider one is broken after a hyphen, and only a part that's still too wide is broken between letters. No word gains a space within a line.
- U+2010 and the non-breaking U+2011 count as hyphens, and dashes don't. If a part only fits without its hyphen, the hyphen stays with it and reaches into the margin.
- Soft hyphens (U+00AD) are ignored in cards' words, titles and comments, and refused in a name. Other invisible characters, such as a zero-width space, are kept, but never get a word cut between letters.
- A choice that's longer than a row, or a choice or a card that's taller than a page, shrinks every page until it fits, without limit, and the command says so.
- Every page starts at its top left, and ends at a sign that names the next page.
- If the folder has a page-N.svg, in capitals or not, that this program didn't draw, nothing is saved. A page that it did draw is known by its first line, and is replaced even if the rest was edited since.
- The old pages are removed before the new ones are saved, so a run that's cut short may leave some pages missing. It may also leave a hidden, unfinished page, which the next run removes.
- Choices nest at most 100 deep, and `--across` is at most 100.
