# Notes

## Open questions about the spec
- **What is a "thing" to skip?** A skip here removes the step of that name, and also every other step or break that shows that picture. A child who skips the clippers then never sees them, but skipping `towel` also removes a second step that only borrowed the towel's picture.
- **What if a choice is longer than a row?** It may not be split, so every page is drawn smaller until it fits, and the command says so. There's no lower limit, and `--across 100` makes tiny cards with no warning. The alternative is to refuse a page that's too small to read.
- **May a step depend on a later one, or on one in a choice?** Yes. Ear defenders are put on before the clippers, and are pointless without them. A dependency only decides what is left out, and not which option the child may take. So if a towel that needs the wash comes after the choice of wash or spray, a child who picks the spray is led to it too. The alternative is to refuse that visit, and have staff move the towel into the option.
- **Should words that mention a skipped thing be caught?** They aren't, so "No clippers today" is drawn for a child who skips the clippers. The alternative is to warn staff.
- **Which languages must it print?** It's built for Latin, Greek and Cyrillic. In Arabic or Hebrew, a word of eight letters is broken though it would fit, and a final "!" is at the wrong end. Mending that takes a known font and right-to-left lines.

## Rules that must always hold
1. My child never sees a step that we asked to skip, or a step that depends on one.
2. Every other step is there, once, in the order that it will happen.
3. Paths never cross, and never run over a picture.
4. Every choice joins up again before the finish, and is never split by a turn or a page.
5. A break comes back to the very point that it left.
6. Arrows show which way each row goes.

## Other rules that a user would notice
- An option that has no step left is dropped, along with its breaks. A choice with one option left is drawn as plain steps, and one with none disappears.
- A step that's only useful beside another stays unless it says that it `needs` that one.
- Staff can't word a choice's question, which could name a skipped option. The sign always says "I choose", and the signs and page numbers are always in English.
- A visit with no step left is refused. After any refusal, the folder is as it was.
- A line of the file ends at any of Unicode's line breaks, including a lone CR and a word processor's soft return.
- Names ignore case, and no two steps or breaks share one. Only a step can be needed, since a break may not be taken.
- A break has no check box, for the same reason.
- A card grows downward to hold its words, and a word that's wider than the card is broken.
- A choice or a card that's taller than a page shrinks every page, as a long choice does.
- Every page starts at its top left, and ends at a sign that names the next page.
- If the folder has a page-N.svg, in capitals or not, that this program didn't draw, nothing is saved. A page that it did draw is known by its first line, and is replaced even if the rest was edited since.
- The old pages are removed before the new ones are saved, so a run that's cut short may leave some pages missing. It may also leave a hidden, unfinished page, which the next run removes.
- Choices nest at most 100 deep, and `--across` is at most 100.
