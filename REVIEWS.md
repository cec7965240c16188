# Reviews

## 2027-01-07, of f425aaf
I read the code and its claims, and tried the built program on:
- 4,000 generated guides at seven positions, with a separate check of which words are shown and which
  entries `--since` tags. It refused 14, and the rest had no wrong answer and no panic.
- Mistyped marks, text that looks like a heading, fences, and characters inside other marks.
- Tables and rosters with shared pages, the largest numbers, odd line ends, stray quotes or a missing
  end, and bad values for `--since`.
- A guide written twice over, a link, a handout piped back in, a full disk, and 100,000 sections (2.5 s).

### Bugs, worst first
Run each as `sofar show GUIDE example/chapters.csv --edition paperback`, with the position given. Each
exits with 0, and `check` ends with "No mistakes found."

**1. Inside a marked section, a character ends with the wrong name, or splits in two.** At `--at end`:

    ## Who was who [[spoiler ch 4]]
    [[character ringer from ch 4: Tomas Reed]] The keeper.
    [[character ringer from ch 1: the bell ringer]] Never seen.

    Do you forgive [[name ringer]]?

He should be Tomas Reed, since "a character goes by the name from the latest chapter" (NOTES.md). It
printed `**the bell ringer** (earlier: Tomas Reed)` and "Do you forgive the bell ringer?". Names that
are written in the book's order go wrong too:

    ## Who [[spoiler ch 4]]
    [[character keeper: Tomas]] Keeper.
    [[character ringer: the ringer]] Unseen.
    [[character ringer from ch 2: Tomas]]
    [[character keeper from ch 4: Lord Reed]]

    Forgive [[name ringer]]?

By README.md they're one person after chapter 2, so there should be one entry, Lord Reed. It printed
two, `**Lord Reed** (earlier: Tomas)` and `**Tomas** (earlier: the ringer)`, and "Forgive Tomas?".
Both guides come out right without the mark on the heading.

**2. A `#` directly before a name ends an unclosed mark, and shows what it hid.** At `--at 1`:

    [[character p: Edda]]

    ## Share it
    [[spoiler ch 4]]Post your verdict with the tag
    #[[name p]]DidIt
    Why did she sink the ship?

A `#` with no space isn't a heading, so the rest of the section should be hidden (SPEC.md, rule 5), as
it is with `#EddaDidIt`. Or the line should be refused. It printed the heading `# EddaDidIt`, listed it
in the contents, and printed "Why did she sink the ship?".

**3. A character's mark that lacks a `]` is accepted if another mark follows it.** At `--at 1`:

    [[character pilot: Edda Voss] Sister of [[name killer]].
    [[character killer: Tomas Reed]] The keeper.

Line 1 should be refused (rule 7). It printed `- **Edda Voss] Sister of [[name killer**`, which gives
away the librarian's ID, and `[[name pilot]]` prints the same. The mark is also accepted with no `]`.

**4. A fence just after a closing mark gives away the heading above it.** At `--at 1`:

    ## Tomas lives
    [[spoiler ch 4]]Why?
    [[/spoiler]]```text
    [[spoiler ch 4]]x[[/spoiler]]
    ```

Nothing should be printed, since a block's fences and their label "count as nothing" (NOTES.md, and
rule 4). That's so when the fence has its own line. It printed "Tomas lives" in the contents and as a
heading, above an empty block.

**5. A section is tagged for the spaces between hidden passages.** At `--at 30 --since 1`:

    ## A
    Who? [[spoiler ch 1]][[spoiler ch 4]]Tomas?[[/spoiler]]  [[spoiler ch 4]]Edda?[[/spoiler]][[/spoiler]]

The section reads "Who?" at both positions, so it should have no tag (TICKET.md). It printed
`- A *(changed)*`, though only spaces at the line's end differ. That hints at hidden text (rule 4).

**6. A passed mark can break a list.** At `--at end`, the text should be as it was written. But
`1. [[spoiler ch 1]]. . . and then?[[/spoiler]]` printed `1.. . . and then?`, which isn't a list item.
And in this list, "Sub one" lost its indent, so that "Sub two" came under it and not under "Top":

    - Top
    [[spoiler ch 1]]  - Sub one
      - Sub two[[/spoiler]]

### Gaps, for the owner to decide
I saw each of these. They follow README.md or NOTES.md, or aren't ruled out there, but could hurt a
reader, and none is reported as a mistake.

Secrets that reach a reader too early:
- Marks with escaped brackets, `\[\[spoiler ch 4\]\]`, as an editor's Markdown export may write them,
  are plain text. So all of such a guide is printed.
- So are `{{character r from ch 4: Tomas}}`, `((spoiler ch 4))` and `<spoiler ch 4>`. And
  `[[character r: Tomas]] from ch 4` lists Tomas from the start.
- Under `## Wreck [[spoiler ch 1]]`, a passage whose opening mark was forgotten, as in
  `Tomas did it.[[/spoiler]]`, is printed after chapter 1. Its closing mark isn't refused.
- A title is printed above hidden text if it's underlined with just `==` or `--`, is in `<h2>` or
  bold, is a `###` four spaces into a list, or is an unmarked `1. ## Title`. So is any unmarked heading
  below a lone `~~~`, and a `# Title` on the first line.
- `Q1.` or "see" outside the marks brings out a hidden question's heading. Quotes outside them leave
  `The pilot, “”.` in the character list.
- Ditto marks (`"`) in the notes column of two roster rows make one valid CSV cell. The second reader
  is then missing from `progress` and `meet`, which said "Everyone has finished the book." with that
  reader on page 3.

Tags:
- Nothing points to a new character, or to new text under the title, even if that's `# Part one`.
- If `--at` and `--since` are swapped, there are no tags and no warning (NOTES.md's open question).
- A section whose closing fence comes out is `*(changed)*`, though it prints the same.

Others:
- Someone who's introduced as "the captain" is joined with anyone who was renamed to that.
- A passed `K.` or `★★★` can wait for the hidden words near it.
- Hiding can make a Markdown heading that the contents don't list. It can leave `# of bells?` at a
  line's start, or take the blank line from between a paragraph and a `---`.

## 2027-01-08, of fa495b2
The code is the same as above, so I looked elsewhere, and didn't repeat those bugs. I tried:
- Closing marks in the wrong section, marks on fences' lines, blocks in quotes and lists, HTML and
  footnotes, references in descriptions, and names that look alike.
- 10,000 guides of jumbled marks and punctuation. It refused 2,578. The rest ran at 21 positions in
  three editions and for three rosters, with no panic. Reading further lost no word, and `meet` gave
  just the words that all its readers had. At `end`, only headings and fences' labels were missing.
- Byte order marks, UTF-16, line numbers in rosters, odd arguments, a 20 MB line (0.2 s), and 3,000
  chapters with 18,000 marks (6 s).

### Bugs, worst first
Run each as in the review above. Each exits with 0, and `check` ends with "No mistakes found."

**1. Inside a marked section, a passage that runs past a heading is printed early.** At `--at 30`,
which is in chapter 2:

    ## Part two [[spoiler ch 1]]
    ### The letter
    [[spoiler ch 4]]Who wrote it?
    ### The grave
    Why did Tomas fake his death?[[/spoiler]]

Line 5 should be refused, as it is without the mark on line 1, since a closing mark "has to be in that
mark's section or one below it" (NOTES.md). Or else the passage should be hidden (rule 1, and SPEC.md).
It printed "The grave" in the contents and as a heading, and "Why did Tomas fake his death?". `check`
only notes that the mark on line 3 isn't closed. The review above lists a stray closing mark as a gap,
but here the librarian wrote both marks.

With `[[spoiler ch 1]]` unclosed on a line of its own under "Part two", more leaks. Add `### The wreck`
and `Who sank it?` at the end, and they're printed even at `--at 1`, against rule 5.

**2. A mark can open a block that wasn't written, and then later headings are given away.** At `--at 1`:

    - ```
    [[spoiler ch 1]]  Meet me at dawn.[[/spoiler]]
      ```

    ## Tomas lives
    [[spoiler ch 4]]Why?[[/spoiler]]

"Tomas lives" should be left out, since all under it is hidden (NOTES.md). It is when the two spaces
come before the mark. It printed `## Tomas lives`, and even at `--at end` there were no contents
(rule 10). The same happens with this line of inline code in place of the first three, though not if
plain words stand for the reference:

    ```[[ref ch 2]]``` is where the bell rings.

**3. A reference beside a hidden description is printed in the character list.** At `--at 1`:

    [[character pilot: Edda Voss]] [[spoiler ch 4]]Drowns[[/spoiler]] ([[ref paperback 97]])

It should print just `- **Edda Voss**`. A hidden passage leaves no trace in that list (SPEC.md), and
the same words on an ordinary line are dropped whole. It printed `- **Edda Voss**: (p. 97)`, which
tells the reader on which page something happens to her. A label does the same:
`1. Pilot. 2. [[spoiler ch 4]]Dies.[[/spoiler]]` as a description printed `1. Pilot. 2.`.

**4. The label of a block inside a quote gives away the heading above it.** At `--at 1`:

    ## Tomas lives
    > ```text
    > [[spoiler ch 4]]x[[/spoiler]]
    > ```

Nothing should be printed, as with no `text`, since fences and their label "count as nothing" (NOTES.md,
and rule 4). It printed "Tomas lives" in the contents and as a heading, above an empty block.

**5. An invisible character in a name or an ID splits one person in two.** At `--at end`, with a soft
hyphen (U+00AD) in the "Tomas" on line 3, as text that's pasted from an e-book may have:

    [[character keeper: Tomas]] Keeper.
    [[character ringer: the ringer]] Unseen.
    [[character ringer from ch 2: Tomas]]
    [[character keeper from ch 4: Lord Reed]]

    Forgive [[name ringer]]?

The names look the same, so there should be one entry, Lord Reed (README.md), or line 3 should be
refused. It printed two entries and "Forgive Tomas?". U+200B or U+200E after the name does the same.
With the soft hyphen in a later line's `ringer`, the ringer is never renamed, and Tomas is listed apart.

### Gaps, for the owner to decide
I saw each of these. None is refused.

Secrets that reach a reader too early:
- A `## Heading` inside `<!--` and `-->` ends an unclosed mark, and the text after the comment is printed.
- A comment, `<br>`, `&nbsp;` or `<a id="t"></a>` under a heading brings that heading out, though
  there's nothing to read. A footnote's text, `[^1]: Tomas did it.`, is printed while its use is hidden.
- A `from` hides just its own line. A fenced block directly below it goes to everyone, and so does an
  indented bullet after a blank line.
- `[[character a: Tomas from page 80]]` lists Tomas from the start. So do `Tomas from ch4` and
  `ch 4: Tomas`, and the ID `a-from-ch-4`.
- A title that's underlined inside a quote is printed above hidden text.
- `[[ref ch Tomas Returns]]` prints that chapter's label on page 1, though error messages leave labels
  out because they may give something away.
- `--at 5 --at end` takes the last one, and prints everything.

Others:
- Names from one chapter can still end on the earlier one. The order isn't checked if they're dated by
  spoiler marks in place of `from`, or are given to two IDs that are already one person.
- `O'Neil` and `O’Neil`, or `Tomas` and `tomas`, are two people.
- With question 2 hidden, the handout has `1.` and then `3.`. But Markdown numbers a list from its first
  item, so once it's rendered, readers won't share the numbers as NOTES.md intends.
- Under `## Born [[spoiler ch 1]]`, among characters, `1984.` is never printed. It is if the mark is on
  the line below the heading.
- If a passage hides a block's closing fence, the text down to the next heading becomes part of the block.
- `*Emma*[[spoiler ch 4]], then [[/spoiler]]*Persuasion*` prints `*EmmaPersuasion*`.
