# Reviews

## 2027-01-08, at dda595b
No bug was found.

### What was tried
- 10,000 random visits with nested choices, needs, stand-ins, essentials, skips and picks, against a separate model. The 3,222 that were drawn matched it in their cards, order, number of choices and reports. The rest got the model's error, and left the pages as they were.
- Pages in Chromium: the example with and without picks, narrow rows, nested choices, breaks in options, and choices of 6 and 12 options. There was no font for Japanese, Hindi, Thai or Tamil, so their fit wasn't checked.
- Odd text: markup, emoji, every Unicode character, names such as `Straße`, a byte-order mark in mid-file, an empty file, one cut short, a pipe, and a page given as the visit.
- Folders: links, empty and foreign pages, names that resemble pages, a failed write, four runs at once, and 100 runs killed at random. Two runs' pages were never mixed, and nobody else's file was removed.
- Size: 50,000 steps, 20,000 steps inside 100 nested choices, 10,000 skips, and a word of a million letters. None took 2 s.

### For the owner to decide
README.md or NOTES.md allows each of these, but each could hurt a user. Gaps that the owner has already settled aren't listed again.

1. **A pick can lose the very card that was picked.** With the example, `--pick no-gel` draws neither gel card, though the ticket says that the whole option is drawn. The report does say why. Staff can't get round it by removing `needs gel`, since `--skip gel` then shows "No gel today". NOTES.md has this as an open question.
2. **Everyday words are broken in the middle, even if they have a hyphen.** `step headphones: I wear noise-cancelling headphones` is drawn as "I wear / noise-cancellin / g headphones", and "A sensory-friendly salon" as "A / sensory-friendl / y salon". That's hard for a child to read, and staff get no warning.
3. **Any step satisfies an essential choice, so a haircut can still have no cut.** Take `needs clippers` off the example's `ears`, and pass `--pick clippers --skip clippers`. It exits with 0, and all that's left of the essential choice is "I put on ear defenders".
4. **A note at the end of a step's line is shown to the child.** In `step wash: b # ask mum about clippers`, the note is printed on the card with no warning, since only a whole line can be a comment.
5. **An essential step in one option stops a family from picking any other.** With a choice of `wash` and an essential `towel`, or `spray`, `--pick spray` gives "nothing is left of this essential step". Yet the child may take the spray on the day. NOTES.md has this as an open question.
6. **Earlier pages can be lost.** A page that was edited by hand, but kept its first line, is replaced without a word. And if the first new page can't be written (tried with `ulimit -f`), the run exits with 3 and all the old pages are gone.

## 2027-01-08, a second look, at ac07028
One small bug was found, in how words are fitted to a card.

### The bug
**A word that fits its card is broken if it has soft hyphens.** These are U+00AD, which staff can't see, and which may come with text that's pasted from a web page.
- Input: `printf 'step wait: My ap\302\255point\302\255ment\n' > v`, and then `tmp/main draw v -o out`.
- The right answer: "My / appointment", as it's drawn without them, since they take no room. NOTES.md breaks a word that's wider than its card, and README.md only warns of breaking one that fits in scripts other than Latin, Greek and Cyrillic.
- What it did: it drew "My / appointme / nt", with no warning.

### What was tried
- 580 pages measured in Chromium, on all four papers and with 1 to 6 steps across. No road touched a card, sign, word or road that it doesn't meet, even at its full width. No words ran off a card or a sign, and every road had an arrow, pointing its way. They included Vietnamese, French, German, Greek, Russian, flags and page 1,000.
- Printing the example's first page from Chromium, in each size and on each paper. It takes one sheet of its own paper.
- 1,500 random visits against the builds from before `--pick` (b6f57f1) and before stand-ins (e87a163). The pages and reports were the same to the byte, as both tickets require. A `skip` line anywhere in the file did just what `--skip` does, and 1,210 picks gave the same pages as writing the option out by hand.
- 366 saves, each with an error, a kill or a Ctrl-C at one chosen system call, taking each open, read, lock, removal, write, sync and rename in turn. None mixed two runs' pages, removed another file or wrongly exited with 0, and the next run always cleaned up.
- The command line: options in any order, a missing value, empty and non-UTF-8 values, odd folder names, a folder or a pipe with a page's name, a closed or full output, and files in UTF-16 and Windows-1252.
- The edges of shrinking, with long titles, tall cards and large choices. A million needs, and a title of 200,000 words, each took under a second.

### For the owner to decide
These are beside the six above.

1. **A `needs` or an `essential` after the colon is taken as the card's words, with no warning.** With `step towel: A towel pats it dry, needs wash`, `--skip wash` still draws the towel, and its card says "needs wash". With `step scissors: Snip snip, essential` and one other step, `--skip scissors` saves a haircut with no cut.
2. **Commenting out a step gives its stand-ins to the step above.** Put `#` before the example's `step dryer`. No drying is drawn, and the report says nothing. `--skip brush` then draws "A soft towel dries my hair" in place of the neck brush.
3. **The default page doesn't fit a family's printer.** Headless Chromium prints an A3 page across two sheets of A4 or Letter, and doesn't shrink it to one. `--paper` avoids that, but README.md doesn't tell staff to use it for pages that they send.
4. **Turkish names don't always ignore case.** With a step `kırp` in a choice, `--pick KIRP` is refused as unknown, and so is `--skip ipek` for `İpek`. That's Unicode's default rule, and nothing wrong is saved.
5. **A line may end at a no-break space.** "On coupe mes beaux cheveux !", with U+00A0 before the "!", is drawn with the "!" on a line of its own.
