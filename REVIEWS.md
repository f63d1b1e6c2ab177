# Reviews

## 2027-01-08, after `--min-flow`

**No bug found.** Several gaps can still mislead a user, and are listed below for the owner.

### What was tried

- The 24 given cases, on the built program. All print what they should.
- 4,000 random studies, against a separate model in exact fractions. They had up to 12 nested causes
  a side, `--min-pairs` from 1 to 15, `--min-flow` from 1 to 5, and each confidence. Pools, flows,
  the count of strays, jumps, ranges, caveats, margins and verdicts all agreed. Restated counts kept
  their total, and each row was within a death of its share.
- Odd text: byte-order marks, each line ending and separator, stray quotes, control characters,
  UTF-16, odd numbers in counts and in `--min-flow`, and a circle of parents. Each was read rightly
  or refused by name, apart from gap 7.
- Each file with its rows twice, and cut short. A file replaced during a run, a study reached
  through a link, the program's CSV as its input, and a full or closed output.
- A billion deaths on two pairs. A million sheets with 17,000 causes and 51 years, in 2 to 3 s. Only
  contrived lists were slower: 14 s for 17,000 unsupported categories that one heading continues,
  and 11 s for a list 300 levels deep.

### Gaps for the owner to decide

Each follows the written rules. The worst come first. Options are the defaults unless given.

1. **Pooling with a split category can give a false verdict.** TB and HEP are under INF. TB has one
   successor, and HEP is split into A and B. The pairs are 1 TB to its successor, 10 HEP to A and 9
   HEP to B, so no sheet crosses between the diseases. Each has 1,000 deaths in both years, 500 in
   each of A and B. TB is restated as 100 and called a `rise` of 900, and A a `fall` of 500. The
   only caveat is `pooled`. Should such a row get a verdict?
2. **`--min-flow` can bring in the very slip that it's meant to remove.** HRT and OTH are under C.
   HRT has 19 pairs that stayed and 1 that moved to a third cause. OTH has 1 pair, coded to malaria,
   whose own 20 pairs stayed. The deaths are 20,000, 10 and 3. Without the option, malaria is
   restated as 3. With `--min-flow 2` it's 1,003: HRT loses its stray and is pooled with OTH, whose
   pair was in no row and so isn't a stray. `flows` then shows a row of 1 moved pair. This bears on
   the open question in NOTES.md.
3. **One stray can leave a large cause unrestated.** With 19 pairs that stayed, 1 that moved, no
   parent and `--min-flow 2`, all 20,000 heart deaths are unsupported. The notes say so. This is
   that open question.
4. **A rare flow that's left out becomes a confident rise.** HEP is split into A and B, with 39
   pairs and 1. It has 4,000 deaths, and then A has 3,900 and B 100. Without the option, B's real
   change is 0. With `--min-flow 2` it's a `rise` of 100, with a sampling margin of 0 and no caveat,
   though B's `was` names HEP. Should a row that lost strays be marked?
5. **Counts that are coarser than the sample take the mix of the thin children alone.** INF has all
   10,000 deaths, and its children have 80 (SEP), 10 and 10 pairs, which all stayed. The next year
   has 8,000, 1,000 and 1,000. Sepsis is restated as 0 and called a `rise` of 8,000, with no caveat,
   and the other two a `fall`. The table does carry the warning on subtotals.
6. **Unsupported deaths that went where nothing points become a rise.** M has 500 deaths and 2
   pairs, both to its successor. If 300 such deaths are now coded to a well-sampled cause of 1,000,
   that is a `rise` of 300 with no caveat. A note names M as unsupported.
7. **Rows of counts can be lost without a warning.** In example/:
   - Delete `1999,J12,5902` from new-counts.csv, and pneumonia is a `fall` of 5,979, since a missing
     row is 0. A file that's cut inside its last number is accepted too.
   - Add a `source` column to old-counts.csv, with a ditto mark (`"`) on the 1998 rows for PNE and
     BRO. CSV takes the two marks as one quoted cell, so BRO's row vanishes, and 1998's total is
     14,374 in place of 18,849. The same happens with tabs.
8. **A misnamed `was` column silently changes `restated`.** Call it `formerly` in example/, and
   `--only restated` gives TB 596 deaths for 1996 in place of 640. No note says that there was no
   `was`. Only `jumps` and `margins` refuse the file.

Two smaller things:

- "The first mistake" in NOTES.md is the first that's found, which may not be the first in the file.
  With a wrong cause on line 2 of old-counts.csv and a wrong year on line 16, line 16 is named.
- If new-list.csv is replaced during a run, the tables can have the causes of one version and the
  `was` of the other.

## 2027-01-08, a second look

**No bug found.** This review looked where the one above didn't, and adds seven gaps to its list.

### What was tried

- 1,000 random studies, with up to 40 nested causes a side and years that overlap:
  - Without `--min-flow`, and with 1, the output is the same byte for byte as that of the program
    before the ticket (7e3e71e).
  - Each table is the same alone as in the full output. `restated` keeps its totals, and agrees with
    `jumps` and `margins`.
  - Unpaired sheets, another separator, and shuffled sheets and counts change no figure. Shuffled
    lists move a restated count by at most one death, and change no sampling margin or caveat.
- How often a verdict is false. In 360 simulated studies of 100 causes, nothing really changed, and
  up to 5% of deaths were recoded. With 2,000 to 200,000 pairs, at most 4.4% of the causes got a
  verdict at 95%, as README.md leads one to expect. With `--min-flow 2` it was up to 6.7%.
- The command line: options first, repeated or at their largest, and odd folder names.
- Codes with signs, quotes, line breaks and wide letters, on a terminal and in CSV. Negative numbers
  stay numbers in CSV. Files with only a header, a second `was` column, and `TB;HEP` unquoted among
  semicolons were each read rightly or refused by name.
- Three million pairs with a billion deaths (4 s, 820 MB), two million unpaired sheets (3 s), and
  17,000 causes that each name a whole old chapter in `was` (2 s, 460 MB).

### More gaps for the owner to decide

Each follows the written rules. The worst come first. Options are the defaults unless given, and in
9 to 14 nothing really changed between the two years.

9. **Sheets that are coarser than the new counts give a rise with no warning at all.** TB and SEP
   are continued by T and S, under the heading I. The new team coded all 40 pairs of each to I. TB
   and T have 600 deaths, and SEP and S 1,000. T and S are restated as 0, and each is a `rise` of
   its whole count, with a sampling margin of 0 and no caveat or note. They escape `unlinked` only
   by their `was`. Should a cause get a verdict when its heading holds restated deaths?
10. **Filling in a chapter's `was` spoils a cause that moved to another chapter.** DIA and HIV are
    under END, with 9,000 and 1,000 deaths. In the new list, D (was DIA) is under E, and V (was HIV)
    isn't. Each has 10 pairs, all to its own new cause. If E's `was` is blank, both keep their
    counts. If it's `END`, HIV has no successor, and both are restated as 5,000: a `rise` and a
    `fall` of 4,000, marked only `pooled`. A cause such as "other infections" that names an old
    heading does the same to the categories under it, since `was` can't name a heading's own deaths
    alone. This is gap 1 without any split. Should the nearest `was` decide the successor?
11. **A heading's own deaths can go to unrelated causes.** INF, MAT and SUI are under ALL. INF has
    1,000 deaths of its own and no pairs, and its two children have 5,000 deaths and 100 pairs each.
    MAT and SUI have 30 and 300 deaths, and 10 pairs each. Every pair stayed. INF joins their pool,
    so maternal deaths are restated as 530, a `fall` of 500, and infections are a `rise` of 1,000.
    The rows are marked `pooled`. Unlike in gap 5, there's no warning on subtotals.
12. **`--min-flow` can drop most of a cause that was only subdivided.** DIA is continued by the
    heading D, which has 30 causes. Of DIA's 50 pairs, one went to each of those, and 20 to heart
    disease. It has 5,000 deaths, and then D has 3,000. Without the option, D's real change is 0.
    With `--min-flow 2`, all 30 pairs are strays, and D is restated as 0: a `rise` of 3,000 with no
    caveat. Should a pair that went under its category's own heading be a stray?
13. **Sheets that one team found hard to code bias the answer.** Of 100 pneumonia sheets, 80 stayed,
    and the new team left blank the 20 that are now dementia. The deaths go from 10,000 and 4,000 to
    8,000 and 6,000. That is a `fall` and a `rise` of 2,000, with no caveat. The note gives only the
    total of unpaired sheets, and not that a fifth of one category is among them.
14. **A rounded subtotal escapes the warning.** INF is given as 1,700, and its children as 600 and
    1,110, with 10 pairs each. The year is restated with 3,410 deaths, and `restated` has no warning,
    since the subtotal is 10 short of their sum.
15. **One mistyped year moves the whole comparison.** In example/, change `1999,O00` to `1998,O00` in
    new-counts.csv. The tables now compare 1997 with a 1998 of 28 deaths, and every other row is a
    `fall`. Only the title shows why. Like gap 7, this would be caught by a warning when the two
    years' totals are far apart.

Smaller things:

- A study's file that's a link to outside its folder, as when two studies share a list, is refused
  as "access is denied", with advice about package.stet. README.md doesn't mention this.
- A line with only a space on it is refused for its number of cells, though an empty line is skipped.
- "The parents of "X" form a circle" can name a category that's only under the circle.
