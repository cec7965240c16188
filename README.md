# sofar

Trims a book discussion guide to what a reader has reached, and gives its page references in that
reader's edition. When it can't be sure that the reader has passed something, it hides it.

Build it with `stet release -o out/sofar`, and try it on the example:

    out/sofar show example/guide.md example/chapters.csv --edition paperback --at 45
    out/sofar show example/guide.md example/chapters.csv --edition audio --at 1:50:00
    out/sofar show example/guide.md example/chapters.csv --edition "large print" --at "ch 3"
    out/sofar show example/guide.md example/chapters.csv --edition paperback --at 55 --since 5
    out/sofar check example/guide.md example/chapters.csv
    out/sofar meet example/guide.md example/chapters.csv example/roster.csv
    out/sofar progress example/chapters.csv example/roster.csv

`show` prints the guide as Markdown, with its contents and a list of characters. `--at` is the page,
time or chapter that you're on and haven't finished, or `end`. `check` is for librarians. It looks
for mistakes, and lists the spoiler marks that aren't closed. `meet` prints one handout for a whole
book group, and `progress` shows who's holding it back. See [Meetings](#meetings).

The exit code is 1 for a mistake in any file, 2 for a bad argument or a file that can't be read,
and 3 if output was lost, or 141 if that was to a closed pipe. A mistake is reported by its line, and
none of the guide is printed.

## What's changed since last time
Give `show` the option `--since POSITION`, for where you were when you last printed the guide. It's in
the same edition, and takes what `--at` takes. The contents then tell you where to look:

    - The town *(changed)*
    - The wreck
      - Questions *(new)*

`*(new)*` means that the heading wasn't printed last time. `*(changed)*` means that it was, but the
heading or its own text now reads differently. A character's new name is a difference, and blank lines
aren't. A heading's own text runs down to the next heading of any level, so a change in a subsection
doesn't tag the heading above it. The rest of the handout is just what you'd get without `--since`.

A `--since` that's further on than `--at` is accepted, and tags nothing, since a tag would show where
something is still hidden.

## The chapter table
It's a CSV file with a column for each edition, which gives the page or the time (H:MM:SS) at which
each chapter starts. The `end` row has the last page or the running time. If a chapter starts partway
down a page, add `+`, so that a reader on that page isn't told how the chapter before it ends.

    chapter,paperback,large print,audio
    1,1,3,0:00:40
    2,24,41+,0:48:10
    Epilogue,51,86,1:45:00
    end,60,104,2:01:20

## The guide
It's Markdown with `#` headings, and these marks. A POINT is `ch 3`, `paperback 57`, `audio 1:02:03`
or `end`. See [example/guide.md](example/guide.md).

| Mark | What it does |
|-|-|
| `[[spoiler POINT]]` … `[[/spoiler]]` | Hides the passage until the reader is past the point. Without `[[/spoiler]]`, it hides the rest of its section. |
| `## Heading [[spoiler POINT]]` | Hides the heading and its whole section. |
| `[[ref paperback 57]]`, `[[ref paperback 57-59]]`, `[[ref ch 3]]` | Prints the place in the reader's edition, such as "about p. 92". |
| `[[character ID: NAME]] description` | On a line of its own, adds a character to the list. |
| `[[character ID from POINT: NAME]] description` | The same, once the reader is past the point. Repeat an ID to change the character's name. |
| `[[name ID]]`, `[[Name ID]]` | Prints the name that the reader knows, as written or with a capital. |

Marks can nest. A closing mark belongs to the latest mark above it that hasn't been closed, even one
on a heading. It has to be in that mark's section or one below it. If that section is over, the closing
mark's line is refused, whatever marks are open around it. So inside a passage, close a heading's mark
too: `### The letter [[spoiler ch 4]][[/spoiler]]` still hides its whole section.

Markdown's other headings couldn't be hidden, so outside fenced blocks they're refused, marked or not:
- A line of three or more `=`, or `-`, directly under words. For a rule, put a blank line above it.
- One to six `#` and a space, with only `>` or bullets before them. For a plain `#`, write `\#`.

A line is also refused if its opening one to six `#` are followed by a name or a reference, directly or
with only spoiler marks between, unless it's in a fenced block. For a heading, write
`## [[name p]] lives`, and for a hashtag, `\#[[name p]]DidIt`. Any other line that's a heading only
because of where marks stand, such as `#[[spoiler ch 1]]DidIt`, is refused if it would end an unclosed
mark, even one on a heading.

Some editors export `[[` as `\[\[`, which would hide nothing. So a line is refused where `\[\[` comes
directly before the whole word `spoiler`, `/spoiler`, `character`, `name` or `ref`, in any case, and in
fenced blocks too. Other escapes, such as `\[spoiler alert\]`, are plain text.

An unindented `~~~` opens a block, as in Markdown, and nothing in a block is a heading. So for a
divider, use `***`.

A passage marked with a page of the reader's own edition appears on the next page. One marked in
another edition appears when that chapter is over.

A hidden question takes its label with it. A label is a number, or one letter from A to Z in either
case, followed by `.` or `)`. Bullets, `>`, `(`, `*` and `_` around or within it make no difference,
and several may follow one another, as in `**1.**`, `(b)` or `- 2) a.`. Anything else, such as `Q1.`
or `ii.`, is ordinary text that every reader gets, along with its heading. Put such a label inside
the mark: `[[spoiler ch 3]]Q1. Why?[[/spoiler]]`. A passage that's only `K.` or `1984.` is a label
too, and may wait for the words around it, so give it a word: `In 1984.`

It takes the references beside it too, as in `1. [[spoiler ch 3]]Why?[[/spoiler]] ([[ref ch 3]])`. A
line of text is dropped, and keeps no heading, while all the passages that open or close on it are
hidden and the rest of it is only references, labels and punctuation. But a word such as "see" outside
the marks, or a reference on an unmarked line, goes to everyone, along with its heading. And any
passage that opens or closes on the line can bring it out, so give the marks around a whole group of
questions their own lines.

A character's description is treated like a line of text, with the same limits. While all its passages
are hidden, and the rest is only references, labels and punctuation, it's left out, and the character
is still listed. A passage around the character's own mark is one that can bring it out, so use `from`.

If a passage opens and closes on one line, a pair of `(` and `)`, `*` and `*`, or `_` and `_` directly
on either side of its marks is hidden and shown with it, and so is each further pair directly outside
that one. Other punctuation outside the marks is printed, and can show that something is hidden, so
put it inside, with the space before it: `The pilot[[spoiler ch 3]], “the thief”[[/spoiler]].`
No gap is closed beside quotes or stars, so there too the space belongs inside the mark:
`“the pilot[[spoiler ch 3]] and thief[[/spoiler]]”`.
A character's description is left out if it has no letter or digit.

Write a character's names from one chapter in the order of the book. A line is refused if one above
gives the same ID a different name, with a `from` that's later in that chapter. That's a greater page
or time in the same edition, or the whole chapter (`ch 2`, or `end` for the last) against any page or
time in it. Other ties go by written order.

A character's line is also refused if a spoiler mark that covers it is in a later chapter than its
`from`, and another line anywhere gives that ID a different name. A page that two chapters share counts
as the later one, and `end` as the last chapter. A line with no `from` is dated by the marks around it,
so a character's names are best written outside marked sections.

A character who is renamed to another's name shares that one's entry. If they still share it once all
of that chapter's names are in, they're one person from then on, and a later name for either is the
name of both. Two who swap names within a chapter stay two people, and so do two who were only
introduced alike. If one is unmasked as another, and either is renamed again in that same chapter,
you have to rename both. Everyone who shares a new name is one person, so different people need
different names.

## Meetings
The roster is the sign-up sheet, as CSV, with a row for each reader. Its header has `name`, `edition`
and `at`, once each, in any order and any case. Other columns and empty rows are ignored. `edition`
and `at` take what `--edition` and `--at` do. A reader whose `at` is empty has passed nothing.

    name,edition,at
    Ann,paperback,end
    Bo,large print,90
    Cy,audio,1:50:00
    Dee,paperback,ch 4

`meet` follows all the rules of `show`, but a point counts as passed only when every reader has passed
it. If the roster has several editions, each reference is given in all of them, in the table's order:

    Reread pp. 11–12 in paperback / about 0:20:00–0:22:00 in audio.
    Look at chapter 2 (p. 11 in paperback / 0:20:00 in audio).

A section headed "This meeting" comes just before the contents, and tells those who are ahead where
to stop talking. It names no reader, and has one of these lines:

    Everyone has finished the book.
    Everyone has finished chapter 2.
    Not everyone has finished the first chapter.

`progress` is for the librarian. It lists those who gave no position, and then the rest by how many
chapters they've finished, fewest first. Ties keep the roster's order.

    Bo (large print): finished chapter 2
    Cy (audio): finished chapter 2
    Dee (paperback): finished chapter 3
    Ann (paperback): finished the book

## What's proved, and what's tested
Each paragraph gives what's proved, and then where the proof stops.

The proofs hold for every table, guide, position and roster, once those have been read into chapters,
text, marks and readers. They're about runs that finish, and don't rule out a crash. Where they say
that words are printed, they mean somewhere in the handout, and they ignore spacing.

A handout is made in three steps. *Trimming* takes out what's hidden, *layout* arranges the rest in
lines and adds the contents and the characters, and *printing* writes those lines as Markdown.

**What you've passed.** A marked point counts as passed exactly when the reader has finished the book,
is on a later page of the same edition, or has begun a chapter that comes wholly after the point.
*Only tested:* reading the table, a point and a position.

**What a mark covers.** A closing mark closes the latest mark that hasn't been closed, so a passage
that's marked at both ends is covered from end to end, whatever marks are around it. A closed mark
covers just that text, with the section of any heading and the description of any character in it. An
unclosed one covers just the rest of its section and of any heading just below it. A mark on a heading
covers that heading's section. A `from` covers the rest of its line. *Only tested:* finding the marks,
headings and fences, moving a mark around a label or a pair, and that a guide with no mistakes is
accepted.

**What's hidden.** Trimming keeps text exactly when you've passed every mark that covers it, and keeps
it in order. The exception is a line that hidden passages leave with only references, labels and
punctuation, which is dropped and keeps no heading. Such a description is dropped too, and its
character is kept. The references come out with any word of a passage beside them, unless another mark
hides them. A reader who has finished loses nothing to trimming. A heading that introduces something
is kept exactly when there's something left to read under it.
*Only tested:* telling words from labels and punctuation, and which headings introduce something.

**No trace.** If trimming leaves two guides with the same text, on the same line numbers, you get the
same handout from both. That's proved without `--since`, and with a `--since` that's further on than
`--at`. *Only tested:* that the handout doesn't show how many lines are hidden, and that hidden words
don't change how the rest of the guide is read. They do for a passage that's only a label, such as
`K.`, which may wait for the hidden words near it.

**The contents.** Layout gives the contents one entry for each heading that you get from the guide, in
order, apart from the title. They have no others. Before any tag, an entry ends with its heading's
text, which may lose only `#` and spaces from its end. *Only tested:* which `#` close a heading, how
entries are indented, and that printing adds nothing to the contents.

**Since last time.** All that `--since` changes in the layout is to tag entries in the contents. If
it's no further on than `--at`, an entry is new exactly when you weren't given its heading last time.
If you were, it's changed exactly when the heading or its own lines differ, not counting blank ones.
So if an entry has no tag, each of those lines was in its section last time, word for word. The title,
the opening text and the character list have no entries, so they can change with no tag.
*Only tested:* that a new passage or name makes its line read differently, that a later `--since`
gives no tags at all, and that tags don't alter how the other lines are printed.

**Reading further.** The handout has the words of every kept line of text and every kept heading, and
every name that the reader has learned. It still has them at any later position in the same edition,
with `[[name ID]]` as the reader then knows it. *Only tested:* their order, that repeated words are
printed each time, telling words from labels, the labels, punctuation and dividers around the words,
and that characters' descriptions reach the handout and stay in it.

**References.** A page, a time or a range in the text is printed as translated from the edition that
the mark names to the reader's. Each end is in the same chapter as the original, and a chapter's start
goes to that chapter's start. A page that two chapters share counts as the later one. It begins with
"about" unless it was in the reader's own edition or is the very top of a chapter. A chapter is
printed with its start in the reader's edition. *Only tested:* how far into the chapter an estimate
falls, how a page or a time is spelled, references in a character's description, and that a meeting
with several editions gets the reference for each, with that edition's name.

**Characters.** The step that joins characters after each chapter changes nobody's name, so it joins
only those who share one, and it never separates two who are already one person. *Only tested:* who
is joined and when, and which name each goes by.

**Meetings.** A point counts as passed exactly when every reader has passed it, and the guide is then
trimmed and laid out as above. Trimming keeps no text, heading or name that it would hide from any one
reader, and keeps all that it did when readers leave, read further or first give a position. The
order of the readers makes no difference to the handout, and the code that writes it is given no
names. "This meeting" has the right line, comes just before the contents, and isn't listed in them.
The editions chosen for its references are just the roster's, once each and in the table's order.
*Only tested:* reading the roster, that an empty `at` passes nothing, the level of "This meeting", who
is one person, labels and descriptions, and all of `progress`.

**Mistakes.** Nothing is printed unless all of the command's files were read without a mistake being
found. `show` then prints just the handout for the files, edition and positions that you gave, and
`meet` just the one for its three files. *Only tested:* that each kind of mistake is found, and that
its message has just the file's name, the line and the kind.

The tests compare whole handouts with a model, on generated guides and tables, for readers of each
edition, with `--since` and for meetings. On rougher generated guides, they change the hidden passages
and expect the same handout, they expect each later handout to add to the one before and to tag the
sections with new words, and they compare a meeting's handout with each of its readers'. They put
references around generated passages, in text and in descriptions, and write a character's names in
every order and inside marks. They also put each kind of mistake into generated guides and tables,
invisible characters at every place in some sample guides, and marks at every place in some lines that
only look like headings.

Checked on every run: each edition's chapters are in order, every mark names a point in the book, and a
line that ends an unclosed mark would be a heading without the guide's marks too.
