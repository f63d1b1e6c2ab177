# causebridge

When a list of causes of death changes, some causes seem to jump overnight. Given a sample that one
team coded under the old list and another under the new one, `causebridge` measures how old
categories flow into new ones, restates earlier years under the new list, and says how much of each
jump the recoding explains, and whether chance could explain the rest.

Build it with `stet build`, and try it on the made-up study in example/:

    tmp/main example                                        # all six tables
    tmp/main example --only jumps                           # just one
    tmp/main example --only restated --csv --min-pairs 10   # as CSV, with notes on standard error
    tmp/main example --only margins --confidence 99         # 90, 95 (the default) or 99
    tmp/main example --min-flow 2                           # without flows that one pair made

The second prints this, with some rows left out here:

    new  title                 parent  before   after    jump  recoding  real change    explained %  caveat
    A41  Sepsis                A        1,103   1,342    +239      +206          +33           86.2  pooled
    J12  Pneumonia             J        8,251   5,902  -2,349    -2,272          -77           96.7
    F01  Dementia                       3,980   5,841  +1,861    +1,650         +211           88.7
    O00  Maternal causes                   31      28      -3  -31 to 0    -3 to +28  0.0 to 1033.3  31 unsupported

It exits with 1 for a mistake in a file, 2 for a wrong command line, and 3 if its standard output
was lost (141 if a pipe was closed).

## A study

A study is a folder of CSV files in UTF-8. Only `restated`, `jumps` and `margins` need counts, and
only the last two need new-counts.csv and the `was` column. `flows` and `restated` read `was` too,
if it's there, and so does `support` with `--min-flow` above 1.

| File | Columns | |
|-|-|-|
| old-list.csv | code, title, parent | `parent` is the code of a broader heading, or blank. |
| new-list.csv | code, title, parent, was | `was` is the old codes that readers take this cause to continue, as in `TB` or `TB;HEP`. Each includes all that's under it. Leave it blank for a new cause, or for a heading that was whatever its causes were. |
| old-sheets.csv, new-sheets.csv | id, cause | Sheets are paired by id. A blank cause means that the team didn't code it. |
| old-counts.csv, new-counts.csv | year, cause, deaths | The counts as published, without subtotals. A missing row is 0. |

A lone `"`, as a ditto mark, would open a quoted cell and swallow the rows up to the next quote. So
in any file, a quoted cell that spans lines is a mistake if its opening quote is followed, spaces
aside, by the separator or the line's end. Any other quoted cell may span lines. So a stray quote
with text after it, as in `"ditto`, can still hide rows, if a later cell ends with a quote.

## The tables

- **unpaired** lists the sheets that weren't coded by both teams. No figure uses them.
- **support** says what each old category's proportions rest on. One with fewer than 20 paired cases
  (`--min-pairs`) is merged into its parent, with its thin siblings, and so on upward until there
  are enough. It's then *pooled*. If there never are enough, it's *unsupported*.
- **flows** has the proportions for each category that stands alone and each pool. *Stayed* is
  how many of a row's pairs went to their own old category's *successor*. The rest *moved*. To
  find it, go up from the category, itself first, to the first code that any `was` names. The causes
  that name that code, less any that's a heading above another of them, are the category's *nearest*
  causes. If there's exactly one, with nothing under it, that's the successor. Without `was`, no
  category has any. *Before*, the marks and the ranges go by every cause that continues a category,
  and not just the nearest.
- **restated** shares out each earlier year's deaths in those proportions, and rounds by largest
  remainder, from the top of the new list down. Unsupported deaths stay in a row of their own, so
  the total is kept. A pool lends a category only its rate of recoding: the successor gets the share
  of the pool's pairs that stayed, and each new cause also gets the share that moved to it. That
  holds even for a category with no pairs of its own.
- **jumps** compares the first year under the new list with the last one before it. *Before* is the
  published count of the codes in `was`. *Recoding* is the restated count minus that, and *real
  change* is the rest of the jump. The explained share is above 100% or below 0 when those two pull
  opposite ways. Where unsupported deaths may belong to a cause, the answer is a range, from none of
  them to all. A heading's row includes the causes under it. A row is marked *unlinked* if its
  cause continues no old category, and no paired sheet was coded to it or to anything under it. The
  input can't say where its deaths came from, so its "real change" may be recoding. A heading is
  judged by the same test, and doesn't inherit the mark.
- **margins** has the same years, rows and notes as `jumps`, and says whether each real change is
  more than chance would explain. Its method is below.

These are estimates. They assume that the sample is representative and that its proportions held in
earlier years. Only `margins` allows for chance. "Real change" isn't adjusted for population or
trend. Ranges go only to the causes that the list or the sample points to from an unsupported
category. Any other cause that took some of its deaths shows them as real change, and is marked only
if it's unlinked.

A pooled category with no successor, such as one that was split or that nothing continues, takes the
pool's plain mix. That can show as recoding even where no sheet changed its label. Its own pairs all
count as moved, so the rest of its pool sends some deaths after them.

## Unplaced deaths

Some deaths are restated although the sample can't settle where they belong. The figures are kept,
and the row's caveat in `jumps` and `margins` ends with how many, as in `pooled and 2,000 unplaced`.
A rise or a fall has to exceed the change margin plus that number. A row's *unplaced* deaths are the
sum of:

- All the earlier year's deaths in each pool that earns the row its `pooled` mark, if any of that
  pool's categories lacks a successor. Only categories with pairs that remain, or with deaths that
  year, count.
- For each heading above the row, the deaths restated into that heading itself, less its own count
  in the later year, if that's above 0. This happens when the sheets are coarser than the counts.

Only the verdict allows for them. Such a row's restated count may still be far off, and so may its
recoding, real change, ratio and interval.

## Stray flows

One coder's slip can swamp a rare cause. If 1 of 40 heart disease pairs is coded to malaria, 500 of
20,000 heart deaths are restated as malaria. `--min-flow N` leaves such pairs out. N is a whole
number from 1, and the default of 1 leaves none out.

- Strays are picked once, from `flows` as it is without the option. Where fewer than N of a row's
  pairs moved, those that moved are *strays*. A pool's row is judged as a whole. A pair that stayed
  is never a stray, and doesn't count toward N. Nor is a pair of an unsupported category a stray.
- A pair coded to one of its own category's nearest causes, or to anything under one, is never a
  stray. It still counts toward N if it moved.
- `flows`, `restated`, `jumps` and `margins` are worked out from the pairs that remain, as if the
  strays' sheets had been deleted. So a stray gives no cause a range, and doesn't keep one from
  being unlinked. If N is above 1, a note on each of those tables says how many were left out.
- The pairs that remain are pooled afresh. A category or pool that now has fewer than `--min-pairs`
  is merged upward or unsupported, and `support` shows that, with a note. It still counts strays
  among its pairs. `unpaired` is unchanged. Strays aren't picked again, so the new pool can bring in
  a flow of fewer than N pairs.

The option can't tell a slip from a flow that's real but rare. That is left out too, and the margins
don't allow for it. Without `was`, every pair has moved and no cause is nearest, so any row of fewer
than N pairs is left out.

## Margins

A row means its cause and all that's under it, so a heading is worked out as a whole, and not from
its children's margins. Its *variance* is a sum over the pools that give it an exact share above
zero in the earlier year. A category that stands alone counts as a pool.

1. Each of a pool's pairs has a value: how many of the pool's deaths would be restated into the row
   if all its pairs were like that one. A pair that moved sends them all to its new cause. One that
   stayed sends each category's deaths to its successor, or to the pair's new cause if it has none.
2. Two made-up values are added, 0 and all the pool's deaths, since a few pairs that agree don't
   make a share certain. They affect nothing but the variance.
3. The pool's variance is the sum of the values' squared differences from their mean, divided by the
   square of how many values there are.

If 6 of 8 pairs send a category's 1,000 deaths to the row, seven values are 1,000 and three are 0,
so the variance is 21,000. The *multiplier* is 1.645, 1.96 or 2.576, for a confidence of 90, 95 or
99%.

| Column | |
|-|-|
| restated | The row's restated count. If unsupported deaths may belong to it, a range from none of them to all. |
| sampling margin | The multiplier times the square root of the variance. |
| ratio | The comparability ratio: `restated` over *before*. |
| interval | From the low end of `restated` minus the sampling margin, but not below 0, to its high end plus that margin, each over *before*. |
| change margin | Also allows for chance in the two years' counts. The multiplier times the square root of a sum: the variance, the high end of `restated`, and *after*. |
| verdict | `rise` if the low end of the real change is above the change margin plus the unplaced deaths, `fall` if its high end is below minus that sum, and otherwise `unclear`. An unlinked row is always `unclear`. |

Margins are rounded to the nearest death, and the other columns use them as printed. Ratios and
intervals have three decimals, with halves rounded up, and are blank if *before* is 0.

Margins don't cover a biased sample, a trend, or a flow that no pair showed. So a sampling margin of
0 doesn't make a count certain. And chance alone gives some unchanged causes a verdict: at 95%, that
could be about one row in twenty.

## What's proved, and what's tested

The proofs begin after the CSV has been split into rows, and end before the tables are made. Each is
about one stage, and takes the two lists as they were read. They show that the method above is
followed, and not that its estimates are true. These hold for every input on which the calculation
finishes:

- **Pairing.** Each row of a team's file is a sheet of its own. The pairs are exactly the sheets
  that both teams coded, with the causes that they gave. Every other sheet is set apart as unpaired.
- **Unpaired sheets.** Neither unpaired sheets nor the order of sheets changes a pool, a flow or a
  sampling margin, with any `--min-flow`.
- **Strays.** Exactly the strays are left out, and they're counted correctly. No pair that stayed is
  left out, nor any that was coded to or under one of its category's nearest causes. With a
  `--min-flow` of 1, no pair is. In the rules below, "pairs" means those that remain.
- **Successors.** Given which codes each `was` names, a category's nearest causes and its successor
  are as defined above.
- **Pooling.** Every pool has at least `--min-pairs` pairs. A category with that many of its own is
  never merged upward. A thinner one joins the nearest pool, from itself upward. It's unsupported
  only if no heading above it has enough pairs that aren't in another pool.
- **Flows.** A pool's flow to a new cause is the number of pairs that have their old cause in that
  pool, and that new cause. *Stayed* counts those whose old cause has it as its successor.
- **Totals.** A year's total is the sum of its rows. Its restated counts are whole numbers, none is
  negative, and with the unsupported deaths they add up to that total. The unsupported deaths are
  exactly those of unsupported categories.
- **Shares.** Each restated count, and the total under each heading, is less than one death from its
  exact share, apart from a billionth of a death for each pool and cause. A category that stands
  alone is shared out by its own pairs. A cause gets deaths only if a category that had some that
  year has it as its successor, or is in a pool that flows into it.
- **Pools where every pair stayed.** Each successor gets at least all the deaths of its categories
  in such a pool. Other pools can show recoding where there was none, as when one of their
  categories was split.
- **Jumps.** The years compared are the first new one and the last old one before it. *Before* is
  the deaths of the old categories that a cause continues. The restated count and *after* are those
  of the cause and all that's under it. Recoding and real change add up to the jump. A cause is
  unlinked exactly if it continues nothing, and no pair went to it or to anything under it.
- **Ranges.** A cause's range is as wide as the unsupported deaths that may belong to it, by the
  rule in NOTES.md, and runs from none of them to all. Every unsupported death in its *before* is in
  its range, and if it's a heading, in the range of some cause under it too.
- **Unplaced deaths.** A row is marked `pooled` exactly as NOTES.md says, and its unplaced deaths
  are as defined above. It isn't proved that they cover all that its restated count is off by.
- **Variances.** Given the flows, a row's variance is as defined above, with each pool's rounded
  down to a trillionth.
- **Margins.** Given a row's jump and variance, both margins are as defined above, to the nearest
  death. So are the interval's ends, before they're divided by *before*.
- **Verdicts.** A verdict follows the rule above. No row is a rise or a fall if it's unlinked, or if
  any number of the unsupported deaths in its range would put its real change within its change
  margin plus its unplaced deaths.

These are only tested:

- reading CSV and the lists, ditto marks, which year and cause a row of counts is filed under, and
  the messages for mistakes
- which codes each `was` names, and which old categories a cause continues
- that each stage is given the right inputs, and that the tables print what was worked out
- that rounding goes by largest remainder, and how it breaks a tie
- that neither unpaired sheets nor the order of sheets changes how a restated count is rounded, and
  so the figures that rest on it, such as a change margin
- the pool pairs in `support`, and which categories its note on strays names
- that `margins` prints the same figures as `restated` and `jumps`
- the words *own* and *pooled* in `support` and `flows`, the percentages and ratios, and the notes
  and warnings

The tests have cases worked by hand. They also compare the rows of all six tables, and the notes on
the last three, with a model. Its generated studies have five nested causes on each side, blank and
missing sheets, several years, and up to a billion deaths. On those, `--min-flow` is compared with
deleting the strays' sheets. In others nothing really changed, and pooling with a split category, or
coding sheets to headings, has to give no rise or fall. A script checks the flows, shares, totals,
margins, strays and unplaced deaths of a million sheets, 10,000 causes and 30 years, which take
about a second.

Indexes and overflow are checked at run time.
