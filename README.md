# causebridge

When a list of causes of death changes, some causes seem to jump overnight. Given a sample that one
team coded under the old list and another under the new one, `causebridge` measures how old
categories flow into new ones, restates earlier years under the new list, and says how much of each
jump the recoding explains.

Build it with `stet build`, and try it on the made-up study in example/:

    tmp/main example                                        # all five tables
    tmp/main example --only jumps                           # just one
    tmp/main example --only restated --csv --min-pairs 10   # as CSV, with notes on standard error

The second prints this, with some rows left out here:

    new  title                 parent  before   after    jump  recoding  real change    explained %  caveat
    A41  Sepsis                A        1,103   1,342    +239      +210          +29           87.9  pooled
    J12  Pneumonia             J        8,251   5,902  -2,349    -2,272          -77           96.7
    F01  Dementia                       3,980   5,841  +1,861    +1,650         +211           88.7
    O00  Maternal causes                   31      28      -3  -31 to 0    -3 to +28  0.0 to 1033.3  31 unsupported

It exits with 1 for a mistake in a file, 2 for a wrong command line, and 3 if its output was lost.

## A study

A study is a folder of CSV files in UTF-8. Only `restated` and `jumps` need counts, and only `jumps`
needs new-counts.csv and the `was` column.

| File | Columns | |
|-|-|-|
| old-list.csv | code, title, parent | `parent` is the code of a broader heading, or blank. |
| new-list.csv | code, title, parent, was | `was` is the old codes that readers take this cause to continue, as in `TB` or `TB;HEP`. Each includes all that's under it. Leave it blank for a new cause, or for a heading that was whatever its causes were. |
| old-sheets.csv, new-sheets.csv | id, cause | Sheets are paired by id. A blank cause means that the team didn't code it. |
| old-counts.csv, new-counts.csv | year, cause, deaths | The counts as published, without subtotals. A missing row is 0. |

## The tables

- **unpaired** lists the sheets that weren't coded by both teams. No figure uses them.
- **support** says what each old category's proportions rest on. One with fewer than 20 paired cases
  (`--min-pairs`) is merged into its parent, with its thin siblings, and so on upward until there
  are enough. It's then *pooled*, and takes the pool's proportions. If there never are enough, it's
  *unsupported*.
- **flows** has those proportions, for each category that stands alone and each pool.
- **restated** shares out each earlier year's deaths in those proportions, and rounds once, by
  largest remainder. Unsupported deaths stay in a row of their own, so the total is kept.
- **jumps** compares the first year under the new list with the last one before it. *Before* is the
  published count of the codes in `was`. *Recoding* is the restated count minus that, and *real
  change* is the rest of the jump. The explained share is above 100% or below 0 when those two pull
  opposite ways. Where unsupported deaths may belong to a cause, the answer is a range, from none of
  them to all. A heading's row includes the causes under it.

These are estimates. They assume that the sample is representative and that its proportions held in
earlier years. No sampling error is given, and "real change" isn't adjusted for population or trend.

## What's proved, and what's tested

Proved, for every input on which the calculation finishes:

- The pairs are exactly the sheets that both teams coded, with the causes that they gave. Every other
  sheet is set apart as unpaired.
- Every pool, or category that stands alone, has at least the minimum number of cases, and together
  they have no more cases than there are pairs. A category with enough pairs of its own is never
  merged upward or left unsupported.
- A year's restated counts are whole numbers, none is negative, and with the unsupported deaths they
  add up to the original total. The unsupported deaths are exactly those of unsupported categories.
- A cause gets no restated deaths unless one of the measured flows leads to it.
- Recoding and real change add up to the jump, at both ends of a range.

Only tested: reading the files and printing the tables, which pool a thin category joins, the
proportions themselves, that each restated count is its exact share rounded up or down, the figures
that go into a jump, and that neither unpaired sheets nor the order of sheets changes a figure. The
tests have cases worked by hand, and compare the whole command with a model on generated studies.
A script runs a million sheets, 10,000 causes and 30 years, which take about a second.

Indexes and overflow are checked at run time.
