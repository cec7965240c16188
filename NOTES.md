# Notes

## Open questions
Should `##[[spoiler ch 3]]Title`, with no space, always be refused? Without its mark it isn't a heading,
but it has always been printed as one. For now it's refused only where it would break rule 17.

Should a character's only name be refused too, inside a mark that's later than its `from`? For now it's
accepted, and dated by the mark. So someone who's unmasked as that character, and renamed again before
the mark's chapter, stays a separate person.

## Rules that must always hold
1. I never see a passage or a name from a point that I may not have read, whichever edition the
   librarian used to mark it.
2. From `show`, I see every passage that the table shows I've passed, and all of them once I've
   finished. But a passage that's only `K.` or `1984.` is a label. In a section that has words, it
   waits until there are words to show on its line, or in its section if it has a line to itself.
3. Reading further never takes away something that I was shown.
4. A hidden passage leaves no trace in the contents or the character list. But a passed label such
   as `K.` may be waiting for hidden words, and its heading with it. And in a description, no gap is
   closed beside quotes or stars.
5. If a librarian forgets to close a spoiler mark, the rest of its section is still hidden from me.
6. A reference sends me to the right chapter of my own edition.
7. A mistake in a mark, the table or the roster stops the command, and its message gives nothing
   away.
8. Two characters are never joined by anything that I haven't read.
9. A reference beside a hidden question never brings out its heading, and I get it once I get the
   question. README.md gives the limits.
10. The contents list just the guide's headings that I'm given, apart from the title.
11. At a meeting, I get every passage that all of us have passed, with rule 2's exception for labels,
    and no passage or name that `show` would hide from any one of us.
12. When someone reads further or leaves the roster, the handout loses no passage.
13. The handout never tells who's behind. The readers' names, and the order of their rows, make no
    difference to it.
14. Apart from the tags, `--since` gives me just the handout that I'd get without it.
15. With `--since`, if a listed section has a passage of its own that I didn't get last time, its
    entry is tagged. But a `--since` that's further on than `--at` is accepted, and tags nothing.
16. The marks around a passage never bring any of it out early.
17. A line that isn't a heading never ends an unclosed mark's section.
18. A description that's only references and labels beside hidden passages leaves no trace, and I get
    it once I get one of them. README.md gives the limits, which are rule 9's.

## Other rules that a user would notice
Positions and the table:
- A reader at page 57 hasn't read page 57, and a reader at chapter 4 has read none of chapter 4.
- A passage marked in another edition waits for its chapter's end. Estimates are used for
  references, and never to show a passage.
- A position past the end of the edition is refused. A reader can be in the front matter, but a mark
  can't. Only `--at end` passes the last page or the last second.
- Every cell of the table has to be filled. Pages and seconds go up to 999,999,999.
- Editions, chapters and character IDs match whatever their case, and a hyphen can stand for a space.
  `ch 2` also finds a row labeled `Chapter 2`.

Spoiler marks:
- An unclosed mark hides until its point is passed, as if it were closed where its section ends. The
  section includes its subsections.
- A mark anywhere on a heading's line, or around the heading, hides its whole section. So does an
  unclosed mark just above it, with only spaces and blank lines between them.
- A pair around nested passages that begin or end together also waits for the inner one, if it would
  be left empty. A `*` or `_` that's in the pairs of two passages goes with the first.
- Text before the first heading is a section. The title's section is usually the whole guide.
- Only `#` lines outside fenced blocks are headings. A marked line that begins with `#` and isn't
  one is refused, and so is a marked heading after a list number, as in `1. ## Title`. A `#` line
  inside an HTML comment is still a heading.
- `#[[name ID]]` is text, and isn't refused, after a tab, four spaces, a bullet or a `>`.
- Spoiler marks and spaces on an underline don't stop it from being refused. A character's
  description counts as words above one, but labels, references and `[[name ID]]` alone don't.
- A block that's fenced inside a quote may show any kind of heading. It ends with its quote.
- A passage that has a block's opening fence can't be closed inside that block. If a block's closing
  fence is hidden, one is printed before the next heading. A block whose fence follows a bullet, or
  is four or more spaces in, just ends at the first line that isn't indented.
- `[spoiler`, `[/spoiler` and `]]` outside a mark are refused as typos. So, in single brackets, are
  a reference, a name and a character with a `from`. Write `\[` and `\]` for them. `{spoiler` and
  `{/spoiler` are refused wherever `[spoiler` is, and `\{` is plain text.
- After `\[\[`, a word ends at anything but a letter or a digit, so `\[\[spoiler-free` is refused.
- A line is refused if an invisible character or an odd space keeps something in it from being a
  heading, a mark, a label or a fence. Lines end with LF, CR LF or CR.

The printed guide:
- A level 1 heading is the title if the reader gets nothing from above it. One on the guide's first
  line is printed even if all under it is hidden. The contents and the characters come before the
  first other heading, or last if there's none, and each is left out if it's empty.
- The contents leave out a heading's closing run of `#`, if a space or a tab comes before it. The
  heading itself keeps it.
- A heading is left out while all that was written under it is hidden. One that was written with
  nothing under it is printed. A block's fences, with any label such as `text`, count as nothing.
- A line that's left with only bullets, labels or punctuation is dropped, and runs of blank lines
  become one. Questions aren't renumbered, so that every reader's question 4 is the same.
- A passage that holds nothing but hidden ones doesn't bring out the references beside it. A
  `[[name ID]]` outside the marks does, like any word.
- A heading with only characters under it is left out, since they move to the list.
- In a section with no words but its characters', a marked passage such as `1984.` or `K.` isn't
  taken for a label, and the heading waits for it. Among characters, an unmarked one is left out.
- A reference is printed even if it points ahead of the reader. An estimate is rounded back, and
  begins with "about".

Characters:
- A character goes by the name from the latest chapter, or on a tie the one written last. The list
  keeps their earlier names and descriptions. A page that two chapters share counts as the later one,
  both here and in refusing names that are out of order.
- A mark that opens in a description doesn't cover the character, so it doesn't date their name.
- A name that begins with `from`, or ends with `from POINT`, is refused as a misplaced `from`.
- An entry lists each earlier name once. Names with no point count as a chapter before the first.
- Partway through a chapter, the list goes by the names known so far. So a reader between the two
  halves of a swap sees one entry, and then two again.
- `[[name ID]]` prints "someone" until the reader has met the character.
- A description takes one line, and ordinary text can't follow on the next. After a character with
  a `from` or a closing mark on their line, nor can a line of just labels, such as `U.S.` or
  `1984.`.

Tags, with `--since`:
- A heading that was the title last time, and is now listed, isn't new, since it was printed.
- A character's line belongs to the character list, so it doesn't tag the section it was written in.
- Lines are compared as they're printed. If a new passage and a shorter name leave a line with the
  very same words, the reader already got them, and they tag nothing.
- A fence that's printed in place of a hidden one isn't the section's own text. It tags nothing, and
  the real one does when it comes out.

Meetings:
- A passage can be missing from a meeting's handout even though its chapter is nearly over for
  everyone, since a page in one edition passes nothing in another until the chapter ends.
- A reader who gave no position still has their edition in the references.
- A roster has to be valid CSV, but spaces may come around a quoted cell.
- In a roster, any run of spaces or line breaks inside a cell counts as one space. `progress` prints
  � for a control character in a name, so that a name can't rewrite the librarian's terminal.
- `meet` reads the table, the roster and then the guide, and stops at the first that has a problem.
