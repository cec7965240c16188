# sofar

When a whole city reads one novel, some people have the paperback, some the large print and some the
audiobook, and everyone is at a different place. With `sofar`, a librarian writes one discussion guide
and marks what each passage gives away. Each reader then gets a handout that has just what they've
reached, with page references for their own edition. When `sofar` can't be sure that a reader has
passed something, it hides it.

## A first handout
This guide, [example/first.md](example/first.md), has two questions that give something away:

    # The Bell at Marrow Point

    ## The town

    1. Reread [[ref paperback 3]]. Would you live here?
    2. [[spoiler ch 1]]Who is ringing the bell?[[/spoiler]]

    ## The keeper's return

    3. [[spoiler ch 4]]Should Tomas be forgiven?[[/spoiler]]

This table, [example/chapters.csv](example/chapters.csv), says where each chapter starts in each edition:

    chapter,paperback,large print,audio
    1,1,3,0:00:40
    2,24,41,0:48:10
    3,51,86+,1:45:00
    4,80,135,2:46:30
    Epilogue,112,190,3:54:00
    end,120,204,4:11:20

Build the program once, which takes a few minutes. Then ask for the handout of someone who's on page 45
of the large print:

    stet release -o out/sofar
    out/sofar show example/first.md example/chapters.csv --edition "large print" --at 45

It prints this Markdown:

    # The Bell at Marrow Point

    ## Contents

    - The town

    ## The town

    1. Reread about p. 6. Would you live here?
    2. Who is ringing the bell?

That reader is in chapter 2, so they get the question about chapter 1. The question about chapter 4 is
gone, along with its number and its heading, and the paperback's page has become one of their own.

## The commands
These use a fuller guide, [example/guide.md](example/guide.md):

    out/sofar show example/guide.md example/chapters.csv --edition paperback --at 45
    out/sofar show example/guide.md example/chapters.csv --edition audio --at 1:50:00
    out/sofar show example/guide.md example/chapters.csv --edition "large print" --at "ch 3"
    out/sofar show example/guide.md example/chapters.csv --edition paperback --at 55 --since 5
    out/sofar check example/guide.md example/chapters.csv
    out/sofar meet example/guide.md example/chapters.csv example/roster.csv
    out/sofar progress example/chapters.csv example/roster.csv

- `show` prints one reader's handout, with its contents and a list of characters. `--at` is the page,
  time or chapter that you're on and haven't finished, or `end`.
- `check` looks for [mistakes](#whats-refused), and lists the spoiler marks that aren't closed. It can't
  catch everything, so before you give out a guide, read its handout at page 1 and see [Limits](#limits).
- `meet` prints one handout for a whole [book group](#meetings).
- `progress` shows who's holding that handout back.

The exit code is 1 for a mistake in any file, 2 for a bad argument or a file that can't be read,
and 3 if output was lost, or 141 if that was to a closed pipe.

## Writing the chapter table
The table is a CSV file with a column for each edition, which gives the page or the time (H:MM:SS) at
which each chapter starts. The `end` row has the last page or the running time. If a chapter starts
partway down a page, add `+`, so that a reader on that page isn't told how the chapter before it ends.

## Writing a guide
A guide is Markdown with `#` headings, and these marks. A POINT is a place in the book, such as `ch 3`,
`paperback 57`, `audio 1:02:03` or `end`.

| Mark | What it does |
|-|-|
| `[[spoiler POINT]]` … `[[/spoiler]]` | Hides the passage until the reader is past the point. |
| `## Heading [[spoiler POINT]]` | Hides the heading and its whole section. |
| `[[ref paperback 57]]`, `[[ref paperback 57-59]]`, `[[ref ch 3]]` | Prints the place in the reader's edition, such as "about p. 92". |
| `[[character ID: NAME]] description` | On a line of its own, adds a character to the list. |
| `[[character ID from POINT: NAME]] description` | Does the same, once the reader is past the point. |
| `[[name ID]]`, `[[Name ID]]` | Prints the name that the reader knows, as written or with a capital, or "someone" until they've met. |

### Hiding a question
Put the opening mark before the question's words, and the closing mark after them:

    1. [[spoiler ch 3]]Why did he come back?[[/spoiler]] ([[ref paperback 60]])

A passage that's marked with a page of the reader's own edition appears on the next page. One that's
marked in another edition appears when that chapter is over. A heading is left out while all that was
written under it is hidden.

A hidden question takes its label with it, and the others aren't renumbered. A label is a number, or
one letter from A to Z in either case, followed by `.` or `)`. Bullets, `>`, `(`, `*` and `_` around or
within it make no difference, and several may follow one another, as in `**1.**`, `(b)` or `- 2) a.`.

It takes the references beside it too. A line of text is dropped, and keeps no heading, while all the
passages that open or close on it are hidden and the rest of it is only references, labels and
punctuation.

### Hiding less, or more
You can hide part of a sentence. Put its punctuation inside the marks, with the space before it:

    The pilot[[spoiler ch 3]], “the thief”[[/spoiler]].

If a passage opens and closes on one line, a pair of `(` and `)`, `*` and `*`, or `_` and `_` directly
on either side of its marks is hidden and shown with it, and so is each further pair directly outside
that one.

To hide a group of questions, give the marks around it their own lines, or mark its heading. A mark
with no `[[/spoiler]]` acts as if it were closed where its section ends, after any subsections.

Marks can nest. A closing mark belongs to the latest mark above it that hasn't been closed, even one
on a heading. So inside a passage, close a heading's mark too:
`### The letter [[spoiler ch 4]][[/spoiler]]` still hides its whole section.

### Characters
Give each character an ID, which readers don't see. Repeat the ID when their name changes:

    [[character ringer from paperback 9: the bell ringer]] Heard on foggy nights.
    [[character ringer from ch 4: Tomas Reed]] The keeper, long thought drowned.

Of the names that a reader has reached, a character goes by the one from the latest chapter, or on a tie
the one written last. The list keeps their earlier names and descriptions. So write the names from one
chapter in the order of the book. Write them outside marked sections too, since a line with no `from`
is dated by the marks around it.

A description is treated like a line of text. While all its passages are hidden, and the rest is only
references, labels and punctuation, it's left out, and the character is still listed. It's also left
out if it has no letter or digit.

A character who is renamed to another's name shares that one's entry. If they still share it once all
of that chapter's names are in, they're one person from then on, and a later name for either is the
name of both. Two who swap names within a chapter stay two people, and so do two who were only
introduced alike. If one is unmasked as another, and either is renamed again in that same chapter,
you have to rename both.

## What's changed since last time
Give `show` the option `--since POSITION`, for where you were when you last printed the guide. It's in
the same edition, and takes what `--at` takes. The contents then tell you where to look:

    - The town *(changed)*
    - The wreck
      - Questions *(new)*

`*(new)*` means that the heading wasn't printed last time. `*(changed)*` means that it was, but the
heading or its own text now reads differently. A character's new name is a difference, and blank lines
aren't. A heading's own text runs down to the next heading of any level, so a change in a subsection
doesn't tag the heading above it. The rest of the handout is just what you'd get without `--since`.

A `--since` that's further on than `--at` is accepted, and tags nothing, since a tag would show where
something is still hidden.

## Meetings
The roster is the sign-up sheet, as CSV, with a row for each reader. Its header has `name`, `edition`
and `at`, once each, in any order and any case. Other columns and empty rows are ignored. `edition`
and `at` take what `--edition` and `--at` do. A reader whose `at` is empty has passed nothing.

    name,edition,at
    Ann,paperback,end
    Bo,large print,90
    Cy,audio,1:50:00
    Dee,paperback,ch 4

`meet` follows all the rules of `show`, but a point counts as passed only when every reader has passed
it. So a passage can be missing even though its chapter is nearly over for everyone, if they have
different editions. Each reference is given in all of the roster's editions, in the table's order:

    Reread pp. 11–12 in paperback / about 0:20:00–0:22:00 in audio.
    Look at chapter 2 (p. 11 in paperback / 0:20:00 in audio).

A section headed "This meeting" comes just before the contents, and tells those who are ahead where
to stop talking. It names no reader, and has one of these lines:

    Everyone has finished the book.
    Everyone has finished chapter 2.
    Not everyone has finished the first chapter.

`progress` is for the librarian. It lists those who gave no position, and then the rest by how many
chapters they've finished, fewest first. Ties keep the roster's order.

    Bo (large print): finished chapter 2
    Cy (audio): finished chapter 2
    Dee (paperback): finished chapter 3
    Ann (paperback): finished the book

## What's refused
A mistake in any file stops the command. It's reported by its line, and none of the guide is printed.
These are the mistakes that a guide can have.

**Mistyped marks** would hide nothing.
- Each mark has to be one of those above, with a point that's in the table or an ID that a character has.
- `[spoiler`, `[/spoiler` and `]]` outside a mark are refused. So, in single brackets, are a reference,
  a name and a character with a `from`. For plain brackets, write `\[` and `\]`.
- `{spoiler` and `{/spoiler` are refused wherever `[spoiler` is. For a plain one, write `\{`.
- Some editors export `[[` as `\[\[`. That's refused directly before the whole word `spoiler`,
  `/spoiler`, `character`, `name` or `ref`, in any case, and in fenced blocks too. Other escapes, such
  as `\[spoiler alert\]`, are plain text.
- A line is refused if an invisible character or an odd space keeps something in it from being a
  heading, a mark, a label or a fence.

**Misplaced closing marks** could end a passage early.
- A closing mark has to be in its opening mark's section or one below it, whatever marks are open
  around it. To hide several sections, mark each one.
- A passage that has a block's opening fence can't be closed inside that block.

**False headings** would be printed, or would end a section too soon. Only a `#` line outside a fenced
block is a heading. For a plain `#`, write `\#`.
- A line with a spoiler mark is refused if it begins with `#` and isn't a heading.
- Outside fenced blocks, Markdown's other headings are refused, marked or not. One is a line of three or
  more `=`, or `-`, directly under words, so put a blank line above a rule. The other is one to six `#`
  and a space, with only `>` or bullets before them.
- Outside fenced blocks, a line's opening one to six `#` can't be followed by a name or a reference,
  directly or with only spoiler marks between. For a heading, write `## [[name p]] lives`, and for a
  hashtag, `\#[[name p]]DidIt`.
- Any other line that's a heading only because of where marks stand, such as `#[[spoiler ch 1]]DidIt`,
  is refused if it would end an unclosed mark, even one on a heading.

**Characters** have to be written so that nothing comes out early or in the wrong order.
- A character's mark has to begin its line. The description has to fit on that line, and ordinary text
  can't follow on the next.
- A name that begins with `from`, or ends with `from POINT`, is refused as a misplaced `from`.
- A line is refused if one above gives the same ID a different name, with a `from` that's later in the
  same chapter. That's a greater page or time in the same edition, or the whole chapter (`ch 2`, or
  `end` for the last) against any page or time in it.
- A line is refused if a spoiler mark that covers it is in a later chapter than its `from`, and another
  line anywhere gives that ID a different name. A page that two chapters share counts as the later one,
  and `end` as the last chapter.

## Limits
None of these is reported as a mistake, so each says how to avoid it.

### Secrets that come out early
- Ditto marks (`"`) in two rows of a roster join them into one, so a reader is dropped and the meeting
  may get what they haven't read. Write the words out, and see that `progress` lists everyone.
- A heading in an HTML comment is still a heading, and ends an unclosed mark. Delete it, or close the mark.
- A footnote's text goes to everyone, even while its use is hidden. So does a bullet or a fenced block
  below a character's `from` line, since a `from` hides just its own line. Give each its own spoiler mark.
- `[[character a: Tomas from page 80]]` is listed from the start. So is a character whose point is
  anywhere else in the name, in the ID or after the mark. Write `[[character a from paperback 80: Tomas]]`.
- A character's mark that lacks a `]` runs on to the next mark on its line, and can print an ID. Look
  for brackets in the character list at `--at end`.
- Under a marked heading, a forgotten opening mark isn't noticed, since its closing mark closes the
  heading's. Close that one in the heading, as in `## Wreck [[spoiler ch 1]][[/spoiler]]`.
- `1. Why? [[spoiler ch 3]]` prints the question, since a mark hides what follows it unless it's on a
  heading. Put the mark before the words.
- Marks in other brackets are plain text, as in `((spoiler ch 4))`, `<spoiler ch 4>`, `{{character …}}`
  or `\[\[ spoiler` with a space. Use `[[` and `]]`.
- A reference to a chapter prints its label, even if the reader isn't there yet. Number the chapters in
  the table if their titles give something away.
- If `--at` is given twice, the last one counts. Give it once.

### Headings that are given away
A mark on the heading itself is the surest way to hide it. If you've only marked what's under it:
- A mark on a fence's line or before a block's indent, or a label such as `text` on a quoted block, can
  give away the heading above or those below, and spoil the contents. Keep marks off fences' lines, put
  them after the indent, and leave quoted blocks unlabeled. Don't begin a line with three backticks
  around a mark.
- An unindented `~~~` opens a block, as in Markdown, and nothing in a block is a heading. For a
  divider, use `***`.
- Anything outside the marks that isn't a label goes to everyone, along with its heading. That's so for
  `Q1.` or `ii.`, a word such as "see", a reference on an unmarked line, a comment, and HTML such as
  `<br>` or `&nbsp;`. Put it inside, as in `[[spoiler ch 3]]Q1. Why?[[/spoiler]]`.
- A title is ordinary text if it's bold, in `<h2>`, underlined with just `==` or `--` or inside a quote,
  four spaces into a list, or an unmarked `1. ## Title`. Begin its line with `#` and a space.
- A `# Title` on the guide's first line is printed even if all under it is hidden. Keep secrets out of it.

### Hints that something is hidden
- Any passage that opens or closes on a line can bring out its references and labels, even a passage
  around a whole group of questions or around a character's mark. Give a group's marks their own lines,
  and give a character a `from`.
- A line or a description that has other words keeps its references and labels, as in `1. Pilot. 2.`.
  Punctuation outside the marks stays too, as in `The pilot, “”.`, and no gap is closed beside quotes or
  stars. Put them inside, with the space: `“the pilot[[spoiler ch 3]] and thief[[/spoiler]]”`.

### Names that go wrong
- A character's only name is dated by a later mark around it, and not by its `from`. So someone who's
  unmasked as that character, and renamed again before the mark's chapter, stays a separate person.
  Write characters outside marked sections.
- Names from one chapter aren't checked for order if they're dated by spoiler marks, or given to two IDs
  that are already one person. Write them in the order of the book.
- Everyone who shares a new name is one person, even someone who was only introduced as "the captain".
  Give different people different names.
- Names that look alike can be two people, as `O'Neil` and `O’Neil` or `Tomas` and `tomas` are. So can a
  name or an ID with an invisible character in it. Type them the same way, and don't paste from an e-book.

### Text that comes out wrong
- `##[[spoiler ch 3]]Title`, with no space, is refused only where it would end an unclosed mark, and is
  a heading anywhere else. Put a space after the `#`, or for a hashtag write `\#`.
- A passage that's only `K.`, `1984.` or `★★★` may wait for the hidden words near it. Under a marked
  heading with only characters beside it, such a line is never printed. Give it a word: `In 1984.`
- A mark can take the space beside it. Before a sublist's indent it loses the indent, so put it after.
  Between `1.` and `. . . and then?` it loses the space, so put it before the number.
- Hiding can make a Markdown heading that the contents don't list, by leaving `# of bells?` at a line's
  start or words directly above `---`. Write `\#`, and use `***` for a rule.
- If a passage hides a block's closing fence, the text down to the next heading joins the block. Hide a
  whole block, or just lines inside it.
- `*Emma*[[spoiler ch 4]], then [[/spoiler]]*Persuasion*` prints `*EmmaPersuasion*`. Leave a space
  outside the marks.
- A Markdown viewer numbers a list from its first item, so it shows questions 1 and 3 as 1 and 2. To keep
  everyone's numbers the same, write `**3.**`.

### Tags that mislead
- No tag points to a new character, or to new text under the title, even if that's `# Part one`. Reread
  the character list, and give the guide a title of its own.
- If `--at` and `--since` are swapped, there are no tags and no warning. `--since` is the earlier one.
- A section can be `*(changed)*` and read the same, when a block's closing fence comes out, or the spaces
  between two hidden passages do. Keep fences out of passages, and put such spaces inside the inner marks.

## What's proved, and what's tested
In short, it's proved that a reader's handout is made only from text whose marks they've passed, and
that reading further takes none of its passages away. Finding the marks and the headings in what a
librarian wrote is only tested, and many of the limits above come from there. Each paragraph below
gives what's proved, and then where the proof stops.

The proofs hold for every table, guide, position and roster, once those have been read into chapters,
text, marks and readers. They're about runs that finish, and don't rule out a crash. Where they say
that words are printed, they mean somewhere in the handout, and they ignore spacing.

A handout is made in three steps. *Trimming* takes out what's hidden, *layout* arranges the rest in
lines and adds the contents and the characters, and *printing* writes those lines as Markdown.

**What you've passed.** A marked point counts as passed exactly when the reader has finished the book,
is on a later page of the same edition, or has begun a chapter that comes wholly after the point.
*Only tests check* how the table, a point and a position are read.

**What a mark covers.** A closing mark closes the latest mark that hasn't been closed, so a passage
that's marked at both ends is covered from end to end, whatever marks are around it. A closed mark
covers just that text, with the section of any heading and the description of any character in it. An
unclosed one covers just the rest of its section and of any heading just below it. A mark on a heading
covers that heading's section. A `from` covers the rest of its line. *Only tests check* how the marks,
headings and fences are found, how a mark moves around a label or a pair, and that a guide with no
mistakes is accepted.

**What's hidden.** Trimming keeps text exactly when you've passed every mark that covers it, and keeps
it in order. The exception is a line that hidden passages leave with only references, labels and
punctuation, which is dropped and keeps no heading. Such a description is dropped too, and its
character is kept. The references come out with any word of a passage beside them, unless another mark
hides them. A reader who has finished loses nothing to trimming. A heading that introduces something
is kept exactly when there's something left to read under it. *Only tests check* how words are told
from labels and punctuation, and which headings introduce something.

**No trace.** If trimming leaves two guides with the same text, on the same line numbers, you get the
same handout from both. That's proved without `--since`, and with a `--since` that's further on than
`--at`. *Only tests check* that the handout doesn't show how many lines are hidden, and that hidden
words don't change how the rest of the guide is read. They do for a passage that's only a label, such
as `K.`, which may wait for the hidden words near it.

**The contents.** Layout gives the contents one entry for each heading that you get from the guide, in
order, apart from the title. They have no others. Before any tag, an entry ends with its heading's
text, which may lose only `#` and spaces from its end. *Only tests check* which `#` close a heading,
how entries are indented, and that printing adds nothing to the contents.

**Since last time.** All that `--since` changes in the layout is to tag entries in the contents. If
it's no further on than `--at`, an entry is new exactly when you weren't given its heading last time.
If you were, it's changed exactly when the heading or its own lines differ, not counting blank ones.
So if an entry has no tag, each of those lines was in its section last time, word for word. The title,
the opening text and the character list have no entries, so they can change with no tag.
*Only tests check* that a new passage or name makes its line read differently, that a later `--since`
gives no tags at all, and that tags don't alter how the other lines are printed.

**Reading further.** The handout has the words of every kept line of text and every kept heading, and
every name that the reader has learned. It still has them at any later position in the same edition,
with `[[name ID]]` as the reader then knows it. *Only tests check* that the words are in order, that
repeated ones are printed each time, how words are told from labels, which labels, punctuation and
dividers are printed around them, and that characters' descriptions reach the handout and stay in it.

**References.** A page, a time or a range in the text is printed as translated from the edition that
the mark names to the reader's. Each end is in the same chapter as the original, and a chapter's start
goes to that chapter's start. A page that two chapters share counts as the later one. It begins with
"about" unless it was in the reader's own edition or is the very top of a chapter. A chapter is
printed with its start in the reader's edition. *Only tests check* how far into the chapter an
estimate falls, how a page or a time is spelled, that references are translated in a character's
description, and that a meeting with several editions gets the reference for each, with that edition's
name.

**Characters.** The step that joins characters after each chapter changes nobody's name, so it joins
only those who share one, and it never separates two who are already one person. *Only tests check*
who is joined and when, and which name each goes by.

**Meetings.** A point counts as passed exactly when every reader has passed it, and the guide is then
trimmed and laid out as above. Trimming keeps no text, heading or name that it would hide from any one
reader, and keeps all that it did when readers leave, read further or first give a position. The order
of the readers makes no difference to the handout, and the code that writes it is given no names.
"This meeting" has the right line, comes just before the contents, and isn't listed in them. The
editions chosen for its references are just the roster's, once each and in the table's order.
*Only tests check* how the roster is read, that an empty `at` passes nothing, what level "This
meeting" has, who is one person, what becomes of labels and descriptions, and all of `progress`.

**Mistakes.** Nothing is printed unless all of the command's files were read without a mistake being
found. `show` then prints just the handout for the files, edition and positions that you gave, and
`meet` just the one for its three files. *Only tests check* that each kind of mistake is found, which
of several is reported, and that its message has just the file's name, the line and the kind.

The tests compare whole handouts with a model, on generated guides and tables, for readers of each
edition, with `--since` and for meetings. On rougher generated guides, they change the hidden passages
and expect the same handout, they expect each later handout to add to the one before and to tag the
sections with new words, and they compare a meeting's handout with each of its readers'. They put
references around generated passages, in text and in descriptions, and write a character's names in
every order and inside marks. They also put each kind of mistake into generated guides and tables,
invisible characters at every place in some sample guides, and marks at every place in some lines that
only look like headings. One test runs the first example above.

On every run, the program checks that each edition's chapters are in order, that every mark names a
point in the book, and that a line that ends an unclosed mark would be a heading without the guide's
marks too.
