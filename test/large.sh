#!/bin/sh
# Trims a guide that's far larger than any real one: 20,000 sections, 2,000 characters and 300
# chapters. It runs in an empty folder, with the built program in $PROGRAM.
set -e

awk 'BEGIN {
  print "chapter,paperback,large print"
  for (c = 0; c < 300; c++) print c + 1 "," c * 10 + 1 "," c * 20 + 1
  print "end,3000,6000"
}' > book.csv

awk 'BEGIN {
  print "# Title"
  for (i = 0; i < 2000; i++) print "[[character c" i " from ch " i % 200 + 1 ": Name" i "]] Kind."
  for (i = 0; i < 20000; i++) {
    print "## Topic " i
    print "[[spoiler ch " i % 200 + 1 "]]"
    print "Why does [[name c" i % 2000 "]] leave on [[ref paperback " i % 3000 + 1 "]]?"
    if (i % 2) print "[[/spoiler]]"
  }
}' > guide.md

# Page 2001 starts chapter 101, so half of the marks are passed.
"$PROGRAM" show guide.md book.csv --edition 'large print' --at 2001 > out
test "$(grep -c '^## Topic' out)" = 10000
test "$(grep -c '^- Topic' out)" = 10000
test "$(grep -c '^- \*\*Name' out)" = 1000

"$PROGRAM" check guide.md book.csv > out
test "$(grep -c "isn't closed" out)" = 10000

# As large again, with labels, pairs, and 2,000 characters who all turn out to be one.
awk 'BEGIN {
  for (i = 0; i < 2000; i++) {
    print "[[character c" i ": Name" i "]] Kind ([[spoiler ch 300]]and cruel[[/spoiler]])."
    print "[[character c" i " from ch " i % 200 + 1 ": Name0]]"
  }
  print "[[character c7 from ch 201: Last]]"
  for (i = 0; i < 20000; i++) {
    print "## Topic " i
    print "**a.** (*[[spoiler ch " (i % 2 ? 1 : 300) "]]Why?[[/spoiler]]*)"
  }
}' > guide.md

"$PROGRAM" show guide.md book.csv --edition paperback --at 'ch 202' > out
test "$(grep -c '^- Topic' out)" = 10000
test "$(grep -cF '**a.** (*Why?*)' out)" = 10000
test "$(grep -c '^- \*\*' out)" = 1
test "$(grep '^- \*\*Last' out | grep -oF 'Kind.' | grep -c .)" = 2000

# As large again, with a reference beside each question, 2,000 names for one character in a single
# chapter, and 20,000 unclosed marks in one section.
awk 'BEGIN {
  for (i = 0; i < 2000; i++) print "[[character c from paperback " int(i / 200) + 1 ": Name" i "]]"
  for (i = 0; i < 20000; i++) {
    print "## Topic " i " ##"
    print "1. [[spoiler ch " (i % 2 ? 1 : 300) "]]Why?[[/spoiler]] ([[ref paperback 5]])"
  }
  print "## The end"
  for (i = 0; i < 20000; i++) print "[[ref paperback 5]] [[spoiler end]]Why?"
}' > guide.md

"$PROGRAM" show guide.md book.csv --edition paperback --at 'ch 2' > out
test "$(grep -c '^- Topic [0-9]*$' out)" = 10000
test "$(grep -cF 'p. 5' out)" = 10000
test "$(grep -c '^- \*\*Name1999' out)" = 1

# A meeting of 20,000 readers in two editions, with a passage marked by its page in each section.
awk 'BEGIN {
  print "name,edition,at"
  for (i = 0; i < 20000; i++) {
    if (i % 2) print "Reader" i ",paperback," 1501 + i % 1500
    else print "Reader" i ",large print,ch " 152 + i % 149
  }
}' > roster.csv

awk 'BEGIN {
  for (i = 0; i < 20000; i++) {
    print "## Topic " i
    print "1. [[spoiler paperback " (i % 2 ? 1501 : 1502) "]]Why?[[/spoiler]] ([[ref ch 2]])"
  }
}' > guide.md

# Those who are furthest behind are on page 1502, in chapter 151.
"$PROGRAM" meet guide.md book.csv roster.csv > out
test "$(grep -c '^- Topic' out)" = 10000
test "$(grep -cF '(chapter 2 (p. 11 in paperback / p. 21 in large print))' out)" = 10000
grep -qxF 'Everyone has finished chapter 150.' out

"$PROGRAM" progress book.csv roster.csv > out
test "$(grep -c '^Reader' out)" = 20000
test "$(head -n 1 out)" = 'Reader1 (paperback): finished chapter 150'

# As large again, with a quarter of the sections new, a quarter changed and a quarter still hidden.
awk 'BEGIN {
  for (i = 0; i < 20000; i++) {
    print "## Questions"
    if (i % 4 == 1) print "Who?"
    print "[[spoiler ch " i % 4 + 1 "]]Why?[[/spoiler]]"
  }
}' > guide.md

"$PROGRAM" show guide.md book.csv --edition paperback --at 'ch 4' --since 'ch 2' > out
test "$(grep -cxF -- '- Questions' out)" = 5000
test "$(grep -cxF -- '- Questions *(changed)*' out)" = 5000
test "$(grep -cxF -- '- Questions *(new)*' out)" = 5000

# As large again, with escapes and a hashtag in each section, an unclosed mark that each heading
# ends, and 2,000 renamed characters who have a reference beside a hidden description.
awk 'BEGIN {
  print "# Title [[spoiler ch 1]]"
  for (i = 0; i < 2000; i++) {
    print "[[character c" i " from ch 1: First" i "]] [[spoiler end]]Dies[[/spoiler]] ([[ref ch 9]])"
    print "[[character c" i " from ch 2: Last" i "]]"
  }
  for (i = 0; i < 20000; i++) {
    print "## Topic " i
    print "\\[\\[notes\\]\\] [[spoiler ch 2]]Post it.[[/spoiler]]"
    print "\\#[[name c" i % 2000 "]]DidIt [[spoiler end]]Why?"
  }
}' > guide.md

"$PROGRAM" show guide.md book.csv --edition paperback --at 'ch 3' > out
test "$(grep -c '^- \*\*Last[0-9]*\*\* (earlier: First[0-9]*)$' out)" = 2000
test "$(grep -c '^\\#Last[0-9]*DidIt$' out)" = 20000

echo '[[character c0 from ch 3: Other]]' >> guide.md
if "$PROGRAM" check guide.md book.csv 2> err; then exit 1; fi
grep -qF 'guide.md:64002: ' err
