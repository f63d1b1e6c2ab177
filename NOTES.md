# Notes

## Open questions

- **How few paired cases are too few?** The spec gives no number. It's fewer than 20, and
  `--min-pairs` changes that.
- **Does a pool take in the parent's well-sampled children too?** Here it doesn't. A pool is the
  parent's own cases and those of its thin children. Otherwise a rare cause would be restated as
  its biggest sibling, and seem to have been recoded away. The price is that a lone thin category
  among well-sampled siblings moves further up, and may end as unsupported.
- **Which old cause does a new one seem to jump from?** The spec doesn't say, and equal codes may
  mean different things in two lists. So the new list says it, in a column called `was`.

## Rules that must always hold

1. Restated counts are whole numbers, none is negative, and they add up to each year's original
   total.
2. A sheet that only one team coded is listed, and never influences a proportion.
3. No proportion that is used rests on too few paired cases. A thin category is pooled with a
   category above it, or marked unsupported.
4. Deaths are restated only into causes that the sample saw them flow into, in the sample's
   proportions. Those of an unsupported category are shown as unsupported, and never guessed at.
5. The part of a jump that recoding explains and the real change add up to the jump, and deaths
   that couldn't be restated are never passed off as either one.
6. A mistake in an input stops the run and is named. No row is skipped or counted twice in silence.
