# Notes

## Open questions about the spec
- **Does an unclosed mark hide the rest of its section for good?** Here it only does until the
  reader has passed the mark's point, as if it were closed where the section ends. The section
  includes its subsections.
- **Should a passage be shown when the reader has probably passed it?** Here it isn't. Chapter
  starts are the only points that editions share, so a passage marked with another edition's page
  waits for the end of that chapter. Estimates are used for references, and never to show a passage.
- **Has a reader "at page 57" read page 57?** Here they haven't, and a reader "at chapter 4" has
  read none of chapter 4.

## Rules that must always hold
1. I never see a passage or a name from a point that I may not have read, whichever edition the
   librarian used to mark it.
2. I see every passage that the table shows I've passed, and all of them once I've finished.
3. Reading further never takes away something that I was shown.
4. A hidden passage leaves no trace in the contents or the character list.
5. If a librarian forgets to close a spoiler mark, the rest of its section is still hidden from me.
6. A reference sends me to the right chapter of my own edition.
7. A mistake in a mark or in the table stops the command, and its message gives nothing away.
