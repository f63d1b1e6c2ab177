# Notes

## Rules that must always hold

1. Restated counts are whole numbers, none is negative, and they add up to each year's original
   total.
2. A sheet that only one team coded is listed, and never influences a proportion or a margin.
3. No proportion that is used rests on too few pairs. A thin category is pooled with a category
   above it, or marked unsupported. Strays that are left out don't count as pairs.
4. Deaths are restated only into their category's successor, or into causes that the sample saw them
   flow into, to within one death of their share for each cause and each heading. So if every pair
   in a pool stayed, each of its categories that has a successor is restated wholly into it,
   whatever the sample's mix. The deaths of an unsupported category are shown as unsupported, and
   never guessed at.
5. The part of a jump that recoding explains and the real change add up to the jump. Deaths that
   couldn't be restated give a range to each cause that the list or the sample points to. A cause
   that neither links to any old category is marked `unlinked`.
6. No row is a rise or a fall unless its real change exceeds its change margin plus its unplaced
   deaths, however many of its unsupported deaths belong to it. Nor is a row that's unlinked.
7. `margins` never disagrees with `restated` or `jumps`.
8. No pair that stayed is ever left out as a stray, nor is any that was coded to or under one of its
   category's nearest causes. A stray that's left out points nowhere and links nothing, and the note
   on strays counts exactly those pairs.
9. A mistake in an input stops the run and is named. No row is skipped or counted twice in silence.
   Lines inside a quoted cell aren't rows, and README.md says when such a cell is a mistake.

## Other rules

- Cells may be separated by commas, semicolons, tabs or bars, and are trimmed. Column names ignore
  case, and other columns are ignored. Codes and ids have to match exactly, so `007` isn't `7`.
- A repeated id, code or count, or a code that isn't in its list, stops the run, even on an unpaired
  sheet.
- Nothing is printed but the first mistake. That's the first that's found, which may not be the
  first in its file.
- The spaces that may follow a ditto mark are any that cells are trimmed of, such as a no-break
  space, or a tab that isn't the separator.
- A line with only spaces on it is refused for its number of cells, though an empty one is skipped.
- The message on a circle of parents may name a category that's only under the circle.
- A mistake in `was` stops just the tables that read it. A missing column is named only when `jumps`
  or `margins` comes to need it, so in a full run a mistake in old-counts.csv is named first.
- `support` tells *own* from *pooled* by `pairs` and `pool pairs`, which both count strays. Its note
  on strays names the head of each pool that they left with too few pairs.
- A year is from 0 to 9999, and has at most a billion deaths. A blank or suppressed count, such as
  `<5`, is refused.
- A count for a heading is deaths coded to the heading itself. Of subtotals inside one another, the
  warning names only the lowest.
- Each pool's shares are worked out in billionths of a death, and then added up. The totals at the
  top of the new list are rounded first, and each heading's is then divided between itself and its
  children. Of those with the same number of billionths left over, the first in the outline is
  rounded up first. So 2/3 (0.666666667) beats 1/3 + 1/3 (0.666666666) wherever it is in the list.
- A cause with no deaths has no row in `restated`, `jumps` or `margins`, and a jump of 0 has no
  percentage.
- A range whose two ends print alike is shown as one number, even if it's an interval. Ratios have
  no commas.
- `--confidence` is checked whichever tables are printed.
- An old category with deaths that no new one continues has no jump, and is named in a note.
- CSV has no total row, has two columns for each range, and puts `'` before a cell that a
  spreadsheet would run as a formula.
