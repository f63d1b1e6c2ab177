# causebridge

When a ministry changes its list of causes of death, some causes seem to jump overnight. Part of
such a jump is only *recoding*: the same kind of death now gets another label. `causebridge` is a
command that separates that part from the real change.

It needs a sample of deaths that one team coded under the old list and another under the new one.
From that sample it measures how the old categories flow into the new causes, and restates earlier
years' counts under the new list. It then says how much of each jump the recoding explains, and
whether chance could explain the rest.

## Running it

Run these in the project's folder. They build the program, and try it on the made-up study in
example/.

    stet build
    tmp/main example --only jumps

The second command prints this:

    Jumps from 1998 to 1999
    =======================
    Sheets coded by both teams: 105. Unpaired, and left out of all proportions: 3.
    Old categories whose deaths are unsupported, and not restated: MAT.

    new  title                 parent  before   after    jump  recoding  real change    explained %  caveat
    A    Infections                     2,112   2,332    +220      +206          +14           93.6  pooled
    A15  Tuberculosis          A          598     581     -17         0          -17            0.0  pooled
    A41  Sepsis                A        1,103   1,342    +239      +206          +33           86.2  pooled
    B15  Hepatitis             A          411     409      -2         0           -2            0.0  pooled
    J    Respiratory diseases          12,726  10,835  -1,891    -1,856          -35           98.1
    J12  Pneumonia             J        8,251   5,902  -2,349    -2,272          -77           96.7
    J40  Bronchitis            J        4,475   4,933    +458      +416          +42           90.8
    F01  Dementia                       3,980   5,841  +1,861    +1,650         +211           88.7
    O00  Maternal causes                   31      28      -3  -31 to 0    -3 to +28  0.0 to 1033.3  31 unsupported

Pneumonia fell from 8,251 deaths to 5,902, a jump of -2,349. Under the new list, 1998 would already
have shown 2,272 fewer, so the real change is only -77. The words *pooled* and *unsupported* warn
that a category had too few deaths in the sample, and are explained below.

There are six tables in all, and these commands show the other options:

    tmp/main example                                        # prints all six tables
    tmp/main example --only restated --csv --min-pairs 10   # prints CSV, with notes on standard error
    tmp/main example --only margins --confidence 99         # takes 90, 95 (the default) or 99
    tmp/main example --min-flow 2                           # leaves out flows that one pair made

The program exits with 1 for a mistake in a file, 2 for a wrong command line, and 3 if its standard
output was lost (141 if a pipe was closed). Read [Limits](#limits) before you publish its figures.

## A study

A *study* is a folder of six CSV files in UTF-8. Each list is an outline, in which a *heading* is a
category that has others under it. A *sheet* is one team's coding of one death in the sample.

| File | Columns | What it holds |
|-|-|-|
| old-list.csv | code, title, parent | This is the old list. `parent` is the code of a category's heading, or is blank. |
| new-list.csv | code, title, parent, was | This is the new list. `was` has the old codes that readers take a cause to continue, as in `TB` or `TB;HEP`. Leave it blank for a new cause, or for a heading that was whatever its causes were. |
| old-sheets.csv, new-sheets.csv | id, cause | These are the two teams' sheets. A blank cause means that the team didn't code that sheet. |
| old-counts.csv, new-counts.csv | year, cause, deaths | These are the counts as published, without subtotals. A missing row counts as 0. |

Only the tables `restated`, `jumps` and `margins` need counts, and only the last two need
new-counts.csv and the `was` column. `flows` and `restated` read `was` too, if it's there, and so
does `support` with `--min-flow` above 1.

A lone `"`, as a ditto mark, would open a quoted cell and swallow the rows up to the next quote. So
in any file, a quoted cell that spans lines is a mistake if its opening quote is followed, spaces
aside, by the separator or the line's end. Any other quoted cell may span lines.

## Terms

- A **pair** is a death that both teams coded, matched by its id. Any other sheet is **unpaired**.
- An old category is **thin** if it has fewer than 20 pairs, or the number that `--min-pairs` gives.
  It's merged into its parent, with its thin siblings but not its well-sampled ones, and so on
  upward until there are enough. If there never are, the category is **unsupported**.
- A **pool** is a category that has enough pairs or has gathered enough, with any that were merged
  into it. A category that has all its pool's pairs **stands alone**, and any other in the pool is
  **pooled**.
- A **flow** is those of a pool's pairs that the new team coded to one cause.
- A new cause **continues** each old category that its `was` names, and all that's under those. A
  heading whose `was` is blank continues whatever the causes under it do.
- To find an old category's **nearest causes**, go up from it, itself first, to the first code that
  any `was` names. They're the new causes that name that code, less any that's a heading above
  another of them.
- If a category has exactly one nearest cause, with nothing under it, that's its **successor**. So a
  category that was split has none. Without `was`, no category has a nearest cause or a successor.
- A pair **stayed** if it was coded to its own old category's successor. Otherwise it **moved**.

## The tables

- **unpaired** lists the unpaired sheets. No figure uses them.
- **support** says what each old category's proportions rest on. It's `own` if the category stands
  alone, and otherwise `pooled` or `unsupported`.
- **flows** has each flow, its percentage of its pool's pairs, and how many of its pairs stayed.
- **restated** shares out each earlier year's deaths in those proportions, and rounds by largest
  remainder, from the top of the new list down. The deaths of unsupported categories stay in a row
  of their own, so the total is kept. A pool lends a category only its rate of recoding: the
  successor gets the share of the pool's pairs that stayed, and each new cause also gets the share
  that moved to it. That holds even for a category with no pairs of its own. A category with no
  successor is shared out as all its pool's pairs are, which is the pool's *plain mix*.
- **jumps** compares the first year under the new list with the last one before it. *Before* is the
  published count of the old categories that a cause continues, and *after* is its count in the new
  year. *Recoding* is the restated count minus *before*, and *real change* is the rest of the jump.
  The explained share is above 100% or below 0 when those two pull opposite ways. A heading's row
  includes the causes under it.
- **margins** has the same years, rows and notes as `jumps`, and gives each row a *verdict*: whether
  its real change is more than chance would explain. Its method is under [Margins](#margins).

## Caveats

The last column of `jumps` and `margins` can have four caveats, as in `pooled and 2,000 unplaced`.
Where they depend on which causes continue a category, they go by all of those, and not just the
nearest.

**`unlinked`** marks a cause that continues no old category, if no pair was coded to it or to
anything under it. The input can't say where its deaths came from, so its "real change" may be
recoding. A heading is judged by the same test, and doesn't inherit the mark.

**`pooled`** marks a cause that continues a pooled category that had deaths, or that such a
category's pool flows into. The headings above it are marked too.

**`31 unsupported`** means that 31 deaths of unsupported categories may belong to this cause. Its
figures are then a *range*, from none of those deaths to all. They may belong to the causes that
continue their category, to those where its few pairs went, and to the headings above those. If a
heading continues the category and nothing under it does, they may belong to anything under it too.
If nothing points anywhere, they may belong to any cause. Those of an old heading may also belong
wherever that rule would put the deaths of a category under it.

**`2,000 unplaced`** means that 2,000 deaths were restated although the sample can't settle where
they belong. The figures are kept, but a verdict has to allow for that number. A row's unplaced
deaths are the sum of two parts:

- The first is all the earlier year's deaths in each pool that earns the row its `pooled` mark, if
  any of that pool's categories lacks a successor. Only categories with pairs, or with deaths that
  year, count.
- The second is, for each heading above the row, the deaths restated into that heading itself, less
  its own count in the later year, if that's above 0. This happens when the sheets are coarser than
  the counts.

## Stray pairs

One coder's slip can swamp a rare cause. If 1 of 40 heart disease pairs is coded to malaria, 500 of
20,000 heart deaths are restated as malaria. `--min-flow N` leaves such pairs out. N is a whole
number from 1, and the default of 1 leaves none out.

- Where fewer than N of a flow's pairs moved, those that moved are *strays*. They're picked once,
  from `flows` as it is without the option, and a pool's flow is judged as a whole. A pair that
  stayed is never a stray, and doesn't count toward N. Nor is a pair of an unsupported category a
  stray.
- A pair coded to one of its own category's nearest causes, or to anything under one, is never a
  stray. It still counts toward N if it moved.
- Without `was`, every pair has moved and no cause is nearest, so any flow of fewer than N pairs is
  left out.
- `flows`, `restated`, `jumps` and `margins` are worked out from the pairs that remain, as if the
  strays' sheets had been deleted. So a stray gives no cause a range, and doesn't keep one from
  being unlinked. If N is above 1, a note on each of those tables says how many were left out.
- The pairs that remain are pooled afresh. A category or pool that now has fewer than `--min-pairs`
  is merged upward or unsupported, and `support` shows that, with a note. It still counts strays
  among its pairs. `unpaired` is unchanged.

## Margins

A row means its cause and all that's under it, so a heading is worked out as a whole, and not from
its children's margins. Its *variance* is a sum over the pools that give it an exact share above
zero in the earlier year.

1. Each of a pool's pairs has a value: how many of the pool's deaths would be restated into the row
   if all its pairs were like that one. A pair that moved sends them all to its new cause. One that
   stayed sends each category's deaths to its successor, or to the pair's new cause if it has none.
2. Two made-up values are added, 0 and all the pool's deaths, since a few pairs that agree don't
   make a share certain. They affect nothing but the variance.
3. The pool's variance is the sum of the values' squared differences from their mean, divided by the
   square of how many values there are.

If 6 of 8 pairs send a category's 1,000 deaths to the row, seven values are 1,000 and three are 0,
so the variance is 21,000. The *multiplier* is 1.645, 1.96 or 2.576, for a confidence of 90, 95 or
99%.

| Column | What it holds |
|-|-|
| restated | This is the row's restated count, or its range. |
| sampling margin | This is the multiplier times the square root of the variance. |
| ratio | This is the comparability ratio, which is `restated` over *before*. |
| interval | This runs from the low end of `restated` minus the sampling margin, but not below 0, to its high end plus that margin. Each end is divided by *before*. |
| change margin | This also allows for chance in the two years' counts. It's the multiplier times the square root of a sum: the variance, the high end of `restated`, and *after*. |
| verdict | This is `rise` if the low end of the real change is above the change margin plus the unplaced deaths, `fall` if its high end is below minus that sum, and otherwise `unclear`. An unlinked row is always `unclear`. |

Margins are rounded to the nearest death, and the other columns use them as printed. Ratios and
intervals have three decimals, with halves rounded up, and are blank if *before* is 0.

## Limits

### The method

- The figures are estimates. They assume that the sample is representative, and that its proportions
  held in earlier years. "Real change" isn't adjusted for population or trend.
- Only `margins` allows for chance, and it doesn't cover a biased sample, a trend, or a flow that no
  pair showed. So a sampling margin of 0 doesn't make a count certain. Chance alone also gives some
  unchanged causes a verdict. At 95%, that could be about one row in twenty.
- Unpaired sheets can bias a category. If one team left blank just the pneumonia sheets that are now
  dementia, that recoding shows as real change. The note gives only the total of unpaired sheets.
- Old counts that are coarser than the sample take only the thin children's mix. Say that all deaths
  from infections were published under their heading, and that sepsis has enough pairs to stand
  alone. Sepsis then gets none of those deaths, and can be called a `rise` with no caveat. The only
  warning is the one that the heading's count looks like a subtotal.
- A pooled category with no successor takes its pool's plain mix, which can show as recoding even
  where no sheet changed its label. Its own pairs all count as moved, so the rest of its pool sends
  some deaths after them.
- Only the verdict allows for unplaced deaths. Such a row's restated count may still be far off, and
  so may its recoding, real change, ratio and interval.
- Ranges go only to the causes that the list or the sample points to from an unsupported category.
  Any other cause that took some of its deaths shows them as real change, with no caveat for them
  unless it's unlinked.

### Leaving out strays

- `--min-flow` can't tell a slip from a flow that's real but rare. That is left out too, and the
  margins don't allow for it.
- One stray can leave a large category unsupported. If heart disease has 20 pairs and no parent,
  losing one leaves all its deaths unrestated. The notes say so.
- Strays aren't picked again after pooling afresh, so a new pool can bring in a flow of fewer than N
  pairs.

### The files

- A misnamed `was` column changes `restated` in silence, since it's taken as missing and no category
  then has a successor. Only `jumps` and `margins` refuse the file.
- A heading's count gets the warning on subtotals only if it's at least as large as all that's under
  it. So a subtotal that was rounded down can escape the warning, and its deaths are counted twice.
- A missing row or a mistyped year gets no warning. A missing row counts as 0, and one row with too
  early a year in new-counts.csv can change which two years are compared. A file that was cut off
  inside its last number is accepted too.
- A quote with text after it, as in `"ditto`, isn't taken for a ditto mark. It can still hide rows,
  if a later cell ends with a quote.
- A file that's a link out of the study's folder is refused, with "access is denied". To share a
  list between studies, copy it.

## What's proved, and what's tested

A rule that's *proved* is checked by Stet's prover for every input, and one that's *only tested* is
tried on some. `stet prove` runs the proofs, and `stet test --scripts` runs the tests.

The proofs begin after the CSV has been split into rows, and end before the tables are made. Each is
about one stage, and takes the two lists as they were read. They show that the method above is
followed, and not that its estimates are true. These hold for every input on which the calculation
finishes:

- **Pairing.** Each row of a team's file is a sheet of its own. The pairs are exactly the sheets
  that both teams coded, with the causes that they gave. Every other sheet is set apart as unpaired.
- **Unpaired sheets.** Neither unpaired sheets nor the order of sheets changes a pool, a flow or a
  sampling margin, with any `--min-flow`.
- **Strays.** Exactly the strays are left out, and they're counted correctly. No pair that stayed is
  left out, nor any that was coded to or under one of its category's nearest causes. With a
  `--min-flow` of 1, no pair is. In the rules below, "pairs" means those that remain.
- **Successors.** Given which codes each `was` names, a category's nearest causes and its successor
  are as defined above.
- **Pooling.** Every pool has at least `--min-pairs` pairs. A category with that many of its own is
  never merged upward. A thinner one joins the nearest pool, from itself upward. It's unsupported
  only if no heading above it has enough pairs that aren't in another pool.
- **Flows.** A pool's flow to a new cause is the number of pairs that have their old cause in that
  pool, and that new cause. *Stayed* counts those whose old cause has it as its successor.
- **Totals.** A year's total is the sum of its rows. Its restated counts are whole numbers, none is
  negative, and with the unsupported deaths they add up to that total. The unsupported deaths are
  exactly those of unsupported categories.
- **Shares.** Each restated count, and the total under each heading, is less than one death from its
  exact share, apart from a billionth of a death for each pool and cause. A category that stands
  alone is shared out by its own pairs. A cause gets deaths only if a category that had some that
  year has it as its successor, or is in a pool that flows into it.
- **Pools where every pair stayed.** Each successor gets at least all the deaths of its categories
  in such a pool. Other pools can show recoding where there was none, as when one of their
  categories was split.
- **Jumps.** The years compared are the first new one and the last old one before it. *Before* is
  the deaths of the old categories that a cause continues. The restated count and *after* are those
  of the cause and all that's under it. Recoding and real change add up to the jump. A cause is
  unlinked exactly if it continues nothing, and no pair went to it or to anything under it.
- **Ranges.** A cause's range is as wide as the unsupported deaths that may belong to it, by the
  rule above, and runs from none of them to all. Every unsupported death in its *before* is in its
  range, and if it's a heading, in the range of some cause under it too.
- **Unplaced deaths.** A row's `pooled` mark and its unplaced deaths are exactly as defined above.
  It isn't proved that those deaths cover all that its restated count is off by.
- **Variances.** Given the flows, a row's variance is as defined above, with each pool's rounded
  down to a trillionth.
- **Margins.** Given a row's jump and variance, both margins are as defined above, to the nearest
  death. So are the interval's ends, before they're divided by *before*.
- **Verdicts.** A verdict follows the rule above. No row is a rise or a fall if it's unlinked, or if
  any number of the unsupported deaths in its range would put its real change within its change
  margin plus its unplaced deaths.

The rest is only tested:

- The CSV files and the lists are read correctly, ditto marks are refused, each row of counts is
  filed under its year and cause, and each mistake gets its message.
- The codes in `was` are read correctly, and each cause continues the right old categories.
- Each stage is given the right inputs, and the tables print what was worked out.
- Rounding goes by largest remainder, and breaks a tie as NOTES.md says.
- Neither unpaired sheets nor the order of sheets changes how a restated count is rounded, and so
  the figures that rest on it, such as a change margin.
- `support` has the right pool pairs, and its note on strays names the right categories.
- `margins` prints the same figures as `restated` and `jumps`.
- The words `own` and `pooled` in `support` and `flows` are right, and so are the percentages, the
  ratios, the notes and the warnings.

The tests have cases worked by hand. They also compare the rows of all six tables, and the notes on
the last three, with a slow, separate model of the rules. Its generated studies have five nested
causes on each side, blank and missing sheets, several years, and up to a billion deaths. On those,
`--min-flow` is compared with deleting the strays' sheets. In others nothing really changed, and
pooling with a split category, or coding sheets to headings, has to give no rise or fall. A script
checks the flows, shares, totals, margins, strays and unplaced deaths of a million sheets, 10,000
causes and 30 years, which take about a second.

Indexes and overflow are checked at run time.
