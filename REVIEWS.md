# Reviews

## 2027-01-08, after `--min-flow`

**No bug found.** Several gaps can still mislead a user, and are listed below for the owner.

### What was tried

- The 24 given cases, on the built program. All print what they should.
- 4,000 random studies, against a separate model in exact fractions. They had up to 12 nested causes
  a side, `--min-pairs` from 1 to 15, `--min-flow` from 1 to 5, and each confidence. Pools, flows,
  the count of strays, jumps, ranges, caveats, margins and verdicts all agreed. Restated counts kept
  their total, and each row was within a death of its share.
- Odd text: byte-order marks, each line ending and separator, stray quotes, control characters,
  UTF-16, odd numbers in counts and in `--min-flow`, and a circle of parents. Each was read rightly
  or refused by name, apart from gap 7.
- Each file with its rows twice, and cut short. A file replaced during a run, a study reached
  through a link, the program's CSV as its input, and a full or closed output.
- A billion deaths on two pairs. A million sheets with 17,000 causes and 51 years, in 2 to 3 s. Only
  contrived lists were slower: 14 s for 17,000 unsupported categories that one heading continues,
  and 11 s for a list 300 levels deep.

### Gaps for the owner to decide

Each follows the written rules. The worst come first. Options are the defaults unless given.

1. **Pooling with a split category can give a false verdict.** TB and HEP are under INF. TB has one
   successor, and HEP is split into A and B. The pairs are 1 TB to its successor, 10 HEP to A and 9
   HEP to B, so no sheet crosses between the diseases. Each has 1,000 deaths in both years, 500 in
   each of A and B. TB is restated as 100 and called a `rise` of 900, and A a `fall` of 500. The
   only caveat is `pooled`. Should such a row get a verdict?
2. **`--min-flow` can bring in the very slip that it's meant to remove.** HRT and OTH are under C.
   HRT has 19 pairs that stayed and 1 that moved to a third cause. OTH has 1 pair, coded to malaria,
   whose own 20 pairs stayed. The deaths are 20,000, 10 and 3. Without the option, malaria is
   restated as 3. With `--min-flow 2` it's 1,003: HRT loses its stray and is pooled with OTH, whose
   pair was in no row and so isn't a stray. `flows` then shows a row of 1 moved pair. This bears on
   the open question in NOTES.md.
3. **One stray can leave a large cause unrestated.** With 19 pairs that stayed, 1 that moved, no
   parent and `--min-flow 2`, all 20,000 heart deaths are unsupported. The notes say so. This is
   that open question.
4. **A rare flow that's left out becomes a confident rise.** HEP is split into A and B, with 39
   pairs and 1. It has 4,000 deaths, and then A has 3,900 and B 100. Without the option, B's real
   change is 0. With `--min-flow 2` it's a `rise` of 100, with a sampling margin of 0 and no caveat,
   though B's `was` names HEP. Should a row that lost strays be marked?
5. **Counts that are coarser than the sample take the mix of the thin children alone.** INF has all
   10,000 deaths, and its children have 80 (SEP), 10 and 10 pairs, which all stayed. The next year
   has 8,000, 1,000 and 1,000. Sepsis is restated as 0 and called a `rise` of 8,000, with no caveat,
   and the other two a `fall`. The table does carry the warning on subtotals.
6. **Unsupported deaths that went where nothing points become a rise.** M has 500 deaths and 2
   pairs, both to its successor. If 300 such deaths are now coded to a well-sampled cause of 1,000,
   that is a `rise` of 300 with no caveat. A note names M as unsupported.
7. **Rows of counts can be lost without a warning.** In example/:
   - Delete `1999,J12,5902` from new-counts.csv, and pneumonia is a `fall` of 5,979, since a missing
     row is 0. A file that's cut inside its last number is accepted too.
   - Add a `source` column to old-counts.csv, with a ditto mark (`"`) on the 1998 rows for PNE and
     BRO. CSV takes the two marks as one quoted cell, so BRO's row vanishes, and 1998's total is
     14,374 in place of 18,849. The same happens with tabs.
8. **A misnamed `was` column silently changes `restated`.** Call it `formerly` in example/, and
   `--only restated` gives TB 596 deaths for 1996 in place of 640. No note says that there was no
   `was`. Only `jumps` and `margins` refuse the file.

Two smaller things:

- "The first mistake" in NOTES.md is the first that's found, which may not be the first in the file.
  With a wrong cause on line 2 of old-counts.csv and a wrong year on line 16, line 16 is named.
- If new-list.csv is replaced during a run, the tables can have the causes of one version and the
  `was` of the other.
