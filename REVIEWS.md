# Reviews

## 2027-01-08, at dda595b
No bug was found.

### What was tried
- 10,000 random visits with nested choices, needs, stand-ins, essentials, skips and picks, against a separate model. The 3,222 that were drawn matched it in their cards, order, number of choices and reports. The rest got the model's error, and left the pages as they were.
- Pages in Chromium: the example with and without picks, narrow rows, nested choices, breaks in options, and choices of 6 and 12 options. There was no font for Japanese, Hindi, Thai or Tamil, so their fit wasn't checked.
- Odd text: markup, emoji, every Unicode character, names such as `Straße`, a byte-order mark in mid-file, an empty file, one cut short, a pipe, and a page given as the visit.
- Folders: links, empty and foreign pages, names that resemble pages, a failed write, four runs at once, and 100 runs killed at random. Two runs' pages were never mixed, and nobody else's file was removed.
- Size: 50,000 steps, 20,000 steps inside 100 nested choices, 10,000 skips, and a word of a million letters. None took 2 s.

### For the owner to decide
README.md or NOTES.md allows each of these, but each could hurt a user. Gaps that the owner has already settled aren't listed again.

1. **A pick can lose the very card that was picked.** With the example, `--pick no-gel` draws neither gel card, though the ticket says that the whole option is drawn. The report does say why. Staff can't get round it by removing `needs gel`, since `--skip gel` then shows "No gel today". NOTES.md has this as an open question.
2. **Everyday words are broken in the middle, even if they have a hyphen.** `step headphones: I wear noise-cancelling headphones` is drawn as "I wear / noise-cancellin / g headphones", and "A sensory-friendly salon" as "A / sensory-friendl / y salon". That's hard for a child to read, and staff get no warning.
3. **Any step satisfies an essential choice, so a haircut can still have no cut.** Take `needs clippers` off the example's `ears`, and pass `--pick clippers --skip clippers`. It exits with 0, and all that's left of the essential choice is "I put on ear defenders".
4. **A note at the end of a step's line is shown to the child.** In `step wash: b # ask mum about clippers`, the note is printed on the card with no warning, since only a whole line can be a comment.
5. **An essential step in one option stops a family from picking any other.** With a choice of `wash` and an essential `towel`, or `spray`, `--pick spray` gives "nothing is left of this essential step". Yet the child may take the spray on the day. NOTES.md has this as an open question.
6. **Earlier pages can be lost.** A page that was edited by hand, but kept its first line, is replaced without a word. And if the first new page can't be written (tried with `ulimit -f`), the run exits with 3 and all the old pages are gone.
