# Haircut Picture Path

Lays out a child's salon visit as a winding picture path, on large SVG pages to print or send. Steps have a picture and a check box, choices split and rejoin, and breaks are side loops. What the child prefers to skip is left out, along with all that depends on it, and a stand-in can show what happens instead.

## Running it
Build it with `stet build`, and then:

```sh
tmp/main draw examples/haircut.visit -o tmp/usual
tmp/main draw examples/haircut.visit -o tmp/sam --title "Sam's haircut" --skip clippers --skip dryer
tmp/main draw examples/haircut.visit -o tmp/kim --pick spray --pick scissors
tmp/main pictures > tmp/pictures.svg
```

`draw` saves page-1.svg, page-2.svg and so on, in place of any pages that it drew in that folder before, and says what it left out and why, and which stand-ins it drew. `--paper` is a3 (the default), a4, letter or tabloid, and `--across` is how many steps fit in a row (4). `pictures` shows the 32 built-in pictures with their names.

It exits with 1 for a mistake in the visit, a bad skip or pick, or a lost essential, 2 for a wrong option or a file that can't be read, and 3 if the pages or the report can't be written.

### Picking an option beforehand
If a family has already decided, `--pick NAME` names a step inside a choice, and the whole option that holds it is drawn as plain steps, with no "I choose" sign. The choice's other options are left off, with their stand-ins and breaks. Every choice around that step is settled, and any other choice in its option is still offered.

`--pick` can be repeated, and used along with `--skip`. It ignores case and never matches a picture, so a card elsewhere isn't lost for sharing one. It's refused if NAME is unknown, a break, a stand-in or outside every choice, or if two picks are in different options of one choice.

Skips, needs and essentials still apply:
- A picked step that's skipped is left out, and the other options don't come back.
- Whatever needs a step in an unpicked option is left out, even the picked step. In the example, `no-gel` needs `gel`, so `--pick no-gel` draws neither.
- If an unpicked option has an essential step or choice, nothing is saved.

## Writing a visit
```text
# A line that starts with # is a comment.
title Sam's haircut

step cape: I wear a cape
step wash: Warm water on my hair
step towel, needs wash: A towel pats it dry
break toy: I can cuddle my toy
choice essential
  step scissors: Scissors go snip, snip
or
  step ears, picture headphones, needs clippers: I put on ear defenders
  step clippers: Clippers buzz and tickle
end
step dryer, essential: The dryer blows warm air
instead pat, picture towel: A soft towel dries my hair
instead air, picture wait: My hair dries by itself
step home: We go home

skip wash  # This is a note, which the child never sees.
```

- A **step** or a **break** has a one-word name, and after the colon, the words that the child sees. It shows the picture that has its name, unless `picture` picks another. A break with neither shows `pause`.
- **needs** lists the steps that it depends on, with spaces between them. If any of those is left out, so is this one.
- A **choice** has two or more options, with `or` between them. An option has at least one step, and may have breaks and choices of its own.
- **skip**, like `--skip`, names steps, breaks or pictures to leave out. A name that matches nothing is refused, in case it's misspelled.
- **instead** is written like a step, and stands in for the step above it. If that step is left out, for any reason, the first of its stand-ins that isn't skipped, and needs nothing that's left out, is drawn in its place. Whatever needs the step itself is still left out. In all else a stand-in is a step: it can be skipped, and what needs it is left out unless it's drawn. But a stand-in, or a step that has one, can't need any stand-in, even through other steps.
- **essential** goes after a comma on a step, or after `choice`. An essential step or one of its stand-ins has to be drawn, even inside an option, and an essential choice has to have a step left. Otherwise nothing is saved, and the error gives the line. A break or a stand-in can't be essential.

### Notes for staff
On any line, a word that begins with `#` starts a note, and the line is read as if it ended there. A `#` that's straight before a digit from 0 to 9, or inside a word, doesn't, so "A #2 guard" and "C#" stay whole. A line that begins with `#` is always a comment, and `--title` has no notes.

So put a space on each side of the `#`. The rule can't catch "Warm water #2nd visit" or "Warm water# ask mum", which are printed whole. Nor can it tell a note from words for the child, so "I am #brave" is drawn as "I am".

### Slips that are caught
**A detail after the colon** is refused, as in `line 2: "needs" goes before the colon`. That's when a card's words have a comma, and then just one of these up to the next comma or the end, ignoring case:
- `essential`
- `picture` and one built-in picture's name
- `needs` and one or more names, all of steps or stand-ins anywhere in the visit

So "My hair is wet, needs drying" is drawn, unless a step is named `drying`. The check can't catch a detail that has no comma before it, a misspelled name or anything extra, as in "Dry needs wash", "Dry, needs wsh" or "Snip, essential!". Those are printed on the card, and aren't obeyed.

**A stand-in whose step is commented out** is refused, as in `line 3: the step above this "instead" is commented out`. A commented-out step is a comment line whose first word after its `#` signs is `step`, ignoring case, and that has a colon before any note, so `# Step down # Mum says: slowly` isn't one. One can't come between an `instead` and the step or stand-in above it, so comment out a step's stand-ins along with it. Other comments can, including a commented-out `instead`.

The check can't catch a step that was deleted, or one that's commented out with other words in front, as in `# old step dryer: Warm air`. Its stand-ins then go to the step above.

### Limits
- Put a step that belongs to just one option inside that option. A step may need a later step, or one in a choice, but if the towel comes after the choice of wash or spray, a child who picks the spray is led to it too.
- A card's words aren't searched for skipped things, so "No clippers today" is drawn for a child who skips the clippers.
- Right-to-left scripts, such as Arabic and Hebrew, aren't supported.
- Choices nest at most 100 deep, and `--across` is at most 100.
- An invisible character other than a soft hyphen can make a line end early.
- A title's word that's cut between letters has a space there in a browser's tab.

## What's proved, and what's tested
Proved of skipping and picking, once the visit has been read:
- A choice that a pick settles is never offered, at any depth.
- Nothing that's ruled out is kept. A card is ruled out if it's skipped, if it's in another option of a settled choice, or if it needs a step or a stand-in that isn't kept.
- Of a step and its stand-ins, the first that isn't ruled out is kept, and no other. So its place is only empty if they're all ruled out.
- A break that isn't ruled out is kept, unless its option has no step left.
- What's kept stays in the order and the option that it was written in.
- A choice stays a choice while two of its options have a step left. An option with no step left is never offered.
- Each essential step is kept, or one of its stand-ins is. Each essential choice keeps a step, though that may be any of its steps, such as the ear defenders without the cut.
- A visit is refused for these reasons and no others, and the first that applies is given: a skip matches nothing, a pick is bad, an essential would be lost, or no step would be left. Of several lost essentials, the first is given.
- A pick is bad just when it names no step inside a choice, or when it and an earlier pick are in different options of one choice. The check of the picks finds the first bad one.
- `draw` uses the file's skips, every `--skip` and every `--pick`. It lays out only what's left, passes that layout on to be saved, and only exits with 0 if saving succeeded.

These rules rely on some things that are only tested: that every step, need and skip in the file is read, that names match whatever their case, that no two cards share a name and no two choices a line number, and that each stand-in belongs to the step above it. It's proved that a file is refused if a stand-in, or a step that has one, depends on a stand-in.

Proved of the layout, which says where each card, sign and road goes:
- Each step and break that's kept has one card, and there are no other cards.
- Roads lead from Start to the finish through all of them in order, with a turn down between rows and numbered signs between pages.
- Every option leaves from its choice's sign, leads through its own steps, and rejoins the others in the same row.
- A break's loop leads to its card, and back to the very point that it left.
- Roads never cross. Two only touch at a point where both of them end, as at a fork.
- No road runs over a card, and no card covers another.

The layout's proofs take a road as a thin line with sharp corners, and stop before the SVG is written. None of the proofs, for skipping, picking or layout, rules out a crash. That's only tested.

Only tested:
- Reading the file and the options, and which mistakes in them are refused, with which line. That includes notes, details after the colon and commented-out steps.
- The report, and the wording of errors for bad picks and lost essentials, which are compared with a model's on made-up visits.
- That the SVG keeps the rules above, with roads at their full width and their corners rounded. The tests make up visits, follow the path in their SVG, and compare it with a model of the spec. That also shows that there's no stray road, and no junction where there shouldn't be one. Roads that share a fork or a join are only tested as thin lines, and in a large choice they do run together for some way.
- That every card shows its own picture. The tests know a picture by src/golden/pictures.svg, which was checked by eye.
- That a card has all of its words, inside it and clear of its picture and its check box, and that the whole title is on the page.
- That a word is only cut between letters if a part between its hyphens is too wide for a line, and that soft hyphens in the words or the title don't change the pages.
- That cards, signs and roads are on the paper, that nothing covers a sign or an "or", and that arrows point the right way in every row and loop, clear of each other.
- That the saved files are those pages, and that an earlier run's pages are never found among them, even after a crash or with two runs at once.
- That someone else's files are never removed. The compiler does check that a page is only ever saved under a name that's free.

Words are fitted to their cards by Arial's widths, which are tested for the common Latin, Greek and Cyrillic letters and for emoji. For other scripts the widths are a guess, so a word may be broken though it fits, or overflow its card, as it may in a much wider font.
