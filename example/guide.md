# The Bell at Marrow Point

Welcome to this year's city read.

[[character pilot: Edda Voss]] The harbor pilot.
[[character ringer from paperback 9: the bell ringer]] Heard on foggy nights, and never seen.
[[character ringer from ch 4: Tomas Reed]] The keeper, long thought drowned.

## Opening questions

- What does the town make of [[name pilot]] on [[ref paperback 3]]?
- [[spoiler paperback 9]]What is [[name ringer]] trying to say?[[/spoiler]]

## The wreck [[spoiler audio 1:20:00]]

Reread [[ref paperback 38-41]]. Who could have prevented it?

## The keeper's return

[[spoiler ch 4]]
Does [[name ringer]] deserve to be forgiven? Look back at [[ref ch 2]].
