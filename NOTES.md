# Notes

## Rules that must always hold

1. Restated counts are whole numbers, none is negative, and they add up to each year's original
   total.
2. A sheet that only one team coded is listed, and never influences a proportion or a margin.
3. No proportion that is used rests on too few pairs. A thin category is pooled with a category
   above it, or marked unsupported. Strays that are left out don't count as pairs.
4. Deaths are restated only into their category's successor, or into causes that the sample saw them
   flow into, to within one death of their share for each cause and each heading. So if every pair
   in a pool stayed, each of its categories that has a successor is restated wholly into it,
   whatever the sample's mix. The deaths of an unsupported category are shown as unsupported, and
   never guessed at.
5. The part of a jump that recoding explains and the real change add up to the jump. Deaths that
   couldn't be restated give a range to each cause that the list or the sample points to. A cause
   that neither links to any old category is marked `unlinked`.
6. No row is a rise or a fall unless its real change exceeds its change margin plus its unplaced
   deaths, however many of its unsupported deaths belong to it. Nor is a row that's unlinked.
7. `margins` never disagrees with `restated` or `jumps`.
8. No pair that stayed is ever left out as a stray, nor is any that was coded to or under one of its
   category's nearest causes. A stray that's left out points nowhere and links nothing, and the note
   on strays counts exactly those pairs.
9. A mistake in an input stops the run and is named. No row is skipped or counted twice in silence.
   Lines inside a quoted cell aren't rows, and README.md says when such a cell is a mistake.

## Other rules

- Cells may be separated by commas, semicolons, tabs or bars, and are trimmed. Column names ignore
  case, and other columns are ignored. Codes and ids have to match exactly, so `007` isn't `7`.
- A repeated id, code or count, or a code that isn't in its list, stops the run, even on an unpaired
  sheet.
- Nothing is printed but the first mistake. That's the first that's found, which may not be the
  first in its file.
- The spaces that may follow a ditto mark are any that cells are trimmed of, such as a no-break
  space, or a tab that isn't the separator.
- A mistake in `was` stops every table but `unpaired` and `support`. With `--min-flow` above 1 it
  stops `support` too, since `was` decides the strays, and they can change the pools.
- `support` shows the pools that the other tables use, but counts strays in `pairs` and `pool pairs`,
  and tells *own* from *pooled* by those two. So it's the same with `--min-flow` as without, unless
  a pool is left with too few pairs. Then a note names that pool's head.
- A sheet that neither team coded is listed with the unpaired ones.
- A year is from 0 to 9999, and has at most a billion deaths. A blank or suppressed count, such as
  `<5`, is refused.
- A count for a heading is deaths coded to the heading itself. If it's at least as large as all
  that's under it, a warning says that it looks like a subtotal. Of subtotals inside one another,
  only the lowest are named.
- A pool leaves out its head's well-sampled children. So a lone thin category among well-sampled
  siblings moves further up, and may end as unsupported.
- Each pool's shares are worked out in billionths of a death, and then added up. The totals at the
  top of the new list are rounded first, and each heading's is then divided between itself and its
  children. Of those with the same number of billionths left over, the first in the outline is
  rounded up first. So 2/3 (0.666666667) beats 1/3 + 1/3 (0.666666666) wherever it is in the list.
- Unsupported deaths may belong to the causes that continue their category, to those where its few
  pairs went, and to the headings above those. If a heading continues the category and
  nothing under it does, they may belong to anything under it too. If nothing points anywhere, they
  may belong to any cause. Those of an old heading may also belong wherever that rule would put the
  deaths of a category under it.
- A jump is marked `pooled` if the cause continues a pooled category that had deaths, or such a
  category's pool flows into it. So are the headings above it.
- A cause with no deaths has no row in `restated`, `jumps` or `margins`, and a jump of 0 has no
  percentage.
- Each pool's variance is rounded down to a trillionth before it's added to the row's.
- A range whose two ends print alike is shown as one number, even if it's an interval. Ratios have
  no commas.
- `--confidence` is checked whichever tables are printed.
- An old category with deaths that no new one continues has no jump, and is named in a note.
- CSV has no total row, has two columns for each range, and puts `'` before a cell that a spreadsheet
  would run as a formula.
