# The Bell at Marrow Point

## The town

1. Reread [[ref paperback 3]]. Would you live here?
2. [[spoiler ch 1]]Who is ringing the bell?[[/spoiler]]

## The keeper's return

3. [[spoiler ch 4]]Should Tomas be forgiven?[[/spoiler]]
