# Notes

## Rules that must always hold
1. I never see a passage or a name from a point that I may not have read, whichever edition the
   librarian used to mark it, and whatever marks are around it. README.md gives the limits, under
   "Secrets that come out early".
2. From `show`, I see every passage that the table shows I've passed, and all of them once I've
   finished. README.md gives the limit for a passage that's only a label, such as `K.`, under "Text
   that comes out wrong".
3. A hidden passage leaves no trace in the contents or the character list. README.md gives the limits,
   under "Headings that are given away" and "Hints that something is hidden".
4. The references and labels beside a hidden question or description wait for it. They never bring
   out a heading or show in the character list, and I get them once I get one of its passages. The
   limits in README.md are rule 3's.
5. If a librarian forgets to close a spoiler mark, the rest of its section is still hidden from me. A
   line that isn't a heading never ends that section. README.md gives the limit for HTML comments.
6. A mistake in a mark, the table or the roster stops the command, and its message gives nothing
   away. README.md gives the slips that aren't noticed, under "Secrets that come out early".
7. The contents list just the guide's headings that I'm given, apart from the title. README.md gives
   the limits, under "Headings that are given away" and "Text that comes out wrong".
8. At a meeting, I get every passage that all of us have passed, with rule 2's limit, and no passage
   or name that `show` would hide from any one of us. README.md gives the limit for ditto marks.
9. `--since` only adds tags to the handout that I'd get without it. If a listed section has a passage
   of its own that I didn't get last time, its entry is tagged. But a `--since` that's further on
   than `--at` tags nothing. README.md gives the limits, under "Tags that mislead".
10. Reading further never takes away something that I was shown. Nor does a meeting's handout lose a
    passage when someone reads further or leaves the roster.
11. A reference sends me to the right chapter of my own edition.
12. Two characters are never joined by anything that I haven't read.
13. A meeting's handout never tells who's behind. The readers' names, and the order of their rows,
    make no difference to it.

## Other rules that a user would notice
Positions and the table:
- A position past the end of the edition is refused. A reader can be in the front matter, but a mark
  can't. Only `--at end` passes the last page or the last second.
- Every cell of the table has to be filled. Pages and seconds go up to 999,999,999.
- Editions, chapters and character IDs match whatever their case, and a hyphen can stand for a space.
  `ch 2` also finds a row labeled `Chapter 2`.

Spoiler marks and sections:
- A mark anywhere on a heading's line, or around the heading, hides its whole section. So does an
  unclosed mark just above it, with only spaces and blank lines between them.
- A pair around nested passages that begin or end together also waits for the inner one, if it would
  be left empty. A `*` or `_` that's in the pairs of two passages goes with the first.
- Text before the first heading is a section. The title's section is usually the whole guide.
- Lines end with LF, CR LF or CR.

Fenced blocks:
- A block that's fenced inside a quote may show any kind of heading. It ends with its quote.
- A block whose fence follows a bullet, or is four or more spaces in, ends at the first line that
  isn't indented. If any other block's closing fence is hidden, one is printed before the next heading.

The finer points of refusals:
- `#[[name ID]]` is text after a tab, four spaces, a bullet or a `>`.
- A heading after a list number, as in `1. ## Title`, is refused if it's marked.
- Spoiler marks and spaces on an underline don't stop it from being refused. A character's
  description counts as words above one, but labels, references and `[[name ID]]` alone don't.
- After `\[\[`, a word ends at anything but a letter or a digit, so `\[\[spoiler-free` is refused.
- After a character with a `from` or a closing mark on their line, even a line of just labels, such
  as `U.S.` or `1984.`, is refused as more of the description.
- In refusing names that are out of order, a page that two chapters share counts as the later one.

The printed guide:
- A level 1 heading is the title if the reader gets nothing from above it. The contents and the
  characters come before the first other heading, or last if there's none, and each is left out if
  it's empty.
- The contents leave out a heading's closing run of `#`, if a space or a tab comes before it. The
  heading itself keeps it.
- A heading that was written with nothing under it is printed. A block's fences, with any label such
  as `text`, count as nothing. A heading with only characters under it is left out.
- A line that's left with only bullets, labels or punctuation is dropped, and runs of blank lines
  become one.
- A passage that holds nothing but hidden ones doesn't bring out the references beside it. A
  `[[name ID]]` outside the marks does, like any word.
- In a section that has words, a passage that's only a label waits until there are words to show on
  its line, or in its section if it has a line to itself. Its heading waits with it.
- In a section with no words but its characters', a marked passage such as `1984.` or `K.` isn't
  taken for a label, and the heading waits for it. Among characters, an unmarked one is left out.
- A reference is printed even if it points ahead of the reader. An estimate is rounded back.

Characters:
- A mark that opens in a description doesn't cover the character, so it doesn't date their name.
- An entry lists each earlier name once. Names with no point count as a chapter before the first,
  and a page that two chapters share counts as the later one.
- Partway through a chapter, the list goes by the names known so far. So a reader between the two
  halves of a swap sees one entry, and then two again.

Tags, with `--since`:
- A heading that was the title last time, and is now listed, isn't new, since it was printed.
- A character's line belongs to the character list, so it doesn't tag the section it was written in.
- Lines are compared as they're printed. If a new passage and a shorter name leave a line with the
  very same words, the reader already got them, and they tag nothing.
- A fence that's printed in place of a hidden one isn't the section's own text, so it tags nothing.

Meetings:
- A reader who gave no position still has their edition in the references.
- A roster has to be valid CSV, but spaces may come around a quoted cell.
- In a roster, any run of spaces or line breaks inside a cell counts as one space. `progress` prints
  � for a control character in a name, so that a name can't rewrite the librarian's terminal.
- `meet` reads the table, the roster and then the guide, and stops at the first that has a problem.
