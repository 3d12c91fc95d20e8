# Haircut Picture Path

This command is for a sensory-friendly salon that wants to show a child what will happen during a visit. Staff write the visit in a text file, and the command draws it as a winding picture path, on large SVG pages to print or send. Steps have a picture and a check box, choices split and rejoin, and breaks are side loops. What the child prefers to skip is left out, along with all that depends on it.

## A first visit
This visit is in examples/short.visit:

```text
title Sam's haircut

step cape: I wear a cape
step wash: Warm water on my hair
instead spray: A little spray of water
step towel, needs wash: A towel pats it dry
break toy: I can cuddle my toy

choice essential  # This is a note, which the child never sees.
  step scissors: Scissors go snip, snip
or
  step ears, picture headphones, needs clippers: I put on ear defenders
  step clippers: Clippers buzz and tickle
end

step home: We go home
```

Sam would rather not have a wash. These commands, run from the top of the project, build the program and draw the visit without it:

```sh
stet build
tmp/main draw examples/short.visit -o tmp/sam --paper a4 --skip wash
```

The second command prints:

```text
Left out wash, which is skipped.
Drew spray in place of wash.
Left out towel, which needs wash.
Saved 1 page.
```

Open tmp/sam/page-1.svg in a browser to see or print the page. For a whole haircut to start from, see examples/haircut.visit.

**Use `--paper a4` or `--paper letter` for pages that a family will print.** Otherwise the pages are A3, which a home printer may spread over two sheets.

## Commands and options
`draw` saves page-1.svg, page-2.svg and so on in the folder after `-o`, in place of any pages that it drew there before. It says what it left out and why, and which stand-ins it drew.

- `--skip NAME` leaves out a step, a break or a picture, and can be repeated.
- `--pick NAME` [settles a choice beforehand](#picking-an-option-beforehand), and can be repeated too.
- `--title "Kim's haircut"` replaces the file's title.
- `--paper` is a3, a4, letter or tabloid.
- `--across` is how many steps fit in a row, and is 4 by default.

`tmp/main pictures > tmp/pictures.svg` saves a page of the 32 built-in pictures with their names.

The program exits with 1 for a mistake in the visit, a bad skip or pick, or a lost essential. It exits with 2 for a wrong option or a file that can't be read, and with 3 if the pages or the report can't be written.

## Writing a visit
- A **step** or a **break** has a one-word name, and after the colon, the words that the child sees. It shows the picture that has its name, unless `picture` picks another. A break with neither shows `pause`.
- **needs** lists the steps that it depends on, with spaces between them. If any of those is left out, so is this one.
- A **choice** has two or more options, with `or` between them. An option has at least one step, and may have breaks and choices of its own.
- A **skip** line, such as `skip wash`, works like `--skip`, and names steps, breaks or pictures to leave out. A name that matches nothing is refused, in case it's misspelled.
- **instead** is written like a step, and stands in for the step above it. If that step is left out, for any reason, the first of its stand-ins that isn't skipped, and needs nothing that's left out, is drawn in its place. Whatever needs the step itself is still left out. In all else a stand-in is a step: it can be skipped, and what needs it is left out unless it's drawn. But a stand-in, or a step that has one, can't need any stand-in, even through other steps.
- **essential** goes after a comma on a step, or after `choice`. An essential step or one of its stand-ins has to be drawn, even inside an option, and an essential choice has to have a step left. Otherwise nothing is saved, and the error gives the line. A break or a stand-in can't be essential.

### Notes for staff
On any line, a word that begins with `#` starts a note, and the line is read as if it ended there. A `#` that's straight before a digit from 0 to 9, or inside a word, doesn't, so "A #2 guard" and "C#" stay whole. A line that begins with `#` is always a comment, and `--title` has no notes.

So put a space on each side of the `#`. The rule can't catch "Warm water #2nd visit" or "Warm water# ask mum", which are printed whole. Nor can it tell a note from words for the child, so "I am #brave" is drawn as "I am".

### Slips that are caught
**A detail after the colon** is refused, as in `line 2: "needs" goes before the colon`. That's when a card's words have a comma, and then just one of these up to the next comma or the end, ignoring case:
- `essential`
- `picture` and one built-in picture's name
- `needs` and one or more names, all of steps or stand-ins anywhere in the visit

So "My hair is wet, needs drying" is drawn, unless a step is named `drying`. The check can't catch a detail that has no comma before it, a misspelled name or anything extra, as in "Dry needs wash", "Dry, needs wsh" or "Snip, essential!". Those are printed on the card, and aren't obeyed.

**A stand-in whose step is commented out** is refused, as in `line 3: the step above this "instead" is commented out`. A commented-out step is a comment line whose first word after its `#` signs is `step`, ignoring case, and that has a colon before any note, so `# Step down # Mum says: slowly` isn't one. One can't come between an `instead` and the step or stand-in above it, so comment out a step's stand-ins along with it. Other comments can, including a commented-out `instead`.

The check can't catch a step that was deleted, or one that's commented out with other words in front, as in `# old step dryer: Warm air`. Its stand-ins then go to the step above.

## Picking an option beforehand
If a family has already decided, `--pick NAME` names a step inside a choice, and the whole option that holds it is drawn as plain steps, with no "I choose" sign. The choice's other options are left off, with their stand-ins and breaks. Every choice around that step is settled, and any other choice in its option is still offered.

`--pick` can be used along with `--skip`. It ignores case and never matches a picture, so a card elsewhere isn't lost for sharing one. It's refused if NAME is unknown, a break, a stand-in or outside every choice, or if two picks are in different options of one choice.

Skips, needs and essentials still apply:
- A picked step that's skipped is left out, and the other options don't come back.
- Whatever needs a step in an unpicked option is left out, even the picked step. In examples/haircut.visit, `no-gel` needs `gel`, so `--pick no-gel` draws neither.
- If an unpicked option has an essential step or choice, nothing is saved.

## Limits
- Put a step that belongs to just one option inside that option. A step may need a later step, or one in a choice, but if the towel comes after the choice of wash or spray, a child who picks the spray is led to it too.
- A card's words aren't searched for skipped things, so "No clippers today" is drawn for a child who skips the clippers.
- Right-to-left scripts, such as Arabic and Hebrew, aren't supported.
- Choices nest at most 100 deep, and `--across` is at most 100.
- An invisible character other than a soft hyphen can make a line end early.
- A title's word that's cut between letters has a space there in a browser's tab.
- Words are fitted to their cards by Arial's widths, which are tested for the common Latin, Greek and Cyrillic letters and for emoji. For other scripts the widths are a guess, so a word may be broken though it fits, or overflow its card, as it may in a much wider font.

## What's proved, and what's only tested
`stet prove` proves these rules for every visit, from the point where its file has been read until its pages have been laid out:
- Nothing is shown that's skipped, that's in an option that wasn't picked, or that needs a step that isn't shown.
- Of a step and its stand-ins, the child sees the first that isn't ruled out in one of those ways, and no other. A break that isn't ruled out is kept too, unless its option has no step left.
- A choice is offered just when two of its options have a step left, and never once a pick has settled it.
- Something is left of every essential. For a choice that may be any of its steps, such as the ear defenders without the cut.
- A visit is refused just when a skip matches nothing, a pick is bad, an essential would be lost or no step would be left.
- Each step and break that's kept has one card, in the order and the option that it was written in. Roads lead through them from Start to the finish, every choice rejoins in its own row, and every break returns to the point that it left.
- Roads never cross or run over a card, and no card covers another. This takes a road as a thin line with sharp corners.

It's also proved that `draw` uses every skip and pick, passes that layout on to be saved, and only exits with 0 if saving succeeded. And a file is proved to be refused if a stand-in, or a step that has one, depends on a stand-in.

The rest is only tested, by `stet test --scripts`. That includes whether the program can crash, which no proof rules out.
- **Reading the file and the options** is tested, with its notes and mistakes. The proofs rely on it to find every step, need and skip, to ignore case, to give each card its own name and each choice its own line number, and to give each stand-in to the step above it.
- **The report and the errors' wording** are tested on examples, and against a model of the rules on made-up visits.
- **The SVG** is read back, and its path is followed and compared with the model's. The tests measure roads at their full width, and check the arrows, the signs, each card's picture, and how words are fitted and broken. Roads that share a fork or a join are only tested as thin lines, and in a large choice they do run together for some way. The pictures themselves were checked by eye.
- **Saving** is tested never to remove someone else's files, and never to mix two runs' pages, even after a crash or with two runs at once. The compiler does check that a page is only saved under a name that's free.
