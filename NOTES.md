# Notes

## Open questions about the spec
- **Is punctuation a "letter"?** Taken as no. Only letters and digits have to be found, so a comma
  never stops a poem.
- **Which letter "can't be placed" when words don't fit before a pin?** The pin is taken as settled,
  so the mark goes on the first letter that has no room before it, and not on the pinned word.
- **May a poem that can't be found be saved?** Taken as yes, since losing it would be worse. The
  poem is saved whole, the page shows the part that was found, and the writer is told so.

## Rules that must always hold
1. Every letter that I see on the blacked-out page is the source's own, in its original position,
   and read in order they spell my poem.
2. If my poem can be found around my pinned words, it's found.
3. If it can't, the mark is on the first letter that can't be placed.
4. A word that I've pinned stays where it is until I free it, move it or delete it.
5. As many of my words as possible are whole words of the page, and the rest are pieced together
   from nearby letters.
6. A word that I'm offered really fits at the caret.
7. My poem isn't lost when I leave, and saving it never overwrites anyone else's.
