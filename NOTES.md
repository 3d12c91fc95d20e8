# Notes

## Open questions about the spec
- **What is a "thing" to skip?** A skip here removes the step of that name, and also every other step or break that shows that picture. A child who skips the clippers then never sees them, but skipping `towel` also removes a second step that only borrowed the towel's picture.
- **What if a choice is longer than a row?** It may not be split, so every page is drawn smaller until it fits, and the command says so.
- **May a step depend on a later one, or on one in a choice?** Yes. Ear defenders are put on before the clippers, and are pointless without them. A dependency only decides what is left out, and not which option the child may take.

## Rules that must always hold
1. My child never sees a step that we asked to skip, or a step that depends on one.
2. Every other step is there, once, in the order that it will happen.
3. Paths never cross, and never run over a picture.
4. Every choice joins up again before the finish, and is never split by a turn or a page.
5. A break comes back to the very point that it left.
6. Arrows show which way each row goes.

## Other rules that a user would notice
- An option that has no step left is dropped, along with its breaks. A choice with one option left is drawn as plain steps, and one with none disappears.
- A step that's only useful beside another stays unless it says that it `needs` that one. The program doesn't read the words, so a step or a title that merely mentions a skipped thing is still drawn.
- Staff can't word a choice's question, which could name a skipped option. The sign always says "I choose", and the signs and page numbers are always in English.
- A visit with no step left is refused. After any refusal, the folder is as it was.
- A line of the file ends at any of Unicode's line breaks, including a lone CR and a word processor's soft return.
- Names ignore case, and no two steps or breaks share one. Only a step can be needed, since a break may not be taken.
- A break has no check box, for the same reason.
- A card grows downward to hold its words, and a word that's wider than the card is broken.
- A choice or a card that's taller than a page shrinks every page, as a long choice does.
- Every page starts at its top left, and ends at a sign that names the next page.
- If the folder has a page-N.svg that this program didn't draw, nothing is saved. A page that it did draw is replaced, even if it was edited since.
- The old pages are removed before the new ones are saved, so a run that's cut short may leave some pages missing.
- Choices nest at most 100 deep, and `--across` is at most 100.
