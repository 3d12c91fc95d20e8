# Notes

## Open questions about the spec
- **What is a "thing" to skip?** A skip here removes the step of that name, and also every other step or break that shows that picture. A child who skips the clippers then never sees them, but skipping `towel` also removes a second step that only borrowed the towel's picture.
- **What if a choice is longer than a row?** It may not be split, so every page is drawn smaller until it fits, and the command says so.
- **May a step depend on a later one, or on one in a choice?** Yes. Ear defenders are put on before the clippers, and are pointless without them. A dependency only decides what is left out, and not which option the child may take.

## Rules that must always hold
1. My child never sees a step that we asked to skip, or a step that depends on one.
2. Every other step is there, once, in the order that it will happen.
3. Paths never cross, and never run over a picture.
4. Every choice joins up again before the finish, and is never split by a turn or a page.
5. A break comes back to the very point that it left.
6. Arrows show which way each row goes.
