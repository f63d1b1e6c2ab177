#!/usr/bin/env python3
"""Runs the built program on a national study: a million sheets, 10,000 causes and 30 years.

Each check stands alone. One that needs other files writes a study of its own, in another folder.
The two lists have the same outline, with O before each old code and N before each new one.
"""
import csv
import dataclasses
import functools
import os
import random
import subprocess
from collections import Counter, defaultdict
from decimal import Decimal
from fractions import Fraction

CAUSES, SHEETS, YEARS = 10_000, 1_000_000, range(1969, 1999)
LAST_YEAR = YEARS[-1]


def outline(side):
    chapters = [(f"{side}c{n}", "Chapter", "") for n in range(CAUSES // 100)]
    blocks = [(f"{side}b{n}", "Block", f"{side}c{n // 10}") for n in range(CAUSES // 10)]
    return chapters + blocks + [(f"{side}{n}", "Cause", f"{side}b{n // 10}") for n in range(CAUSES)]


NEW_PARENT = {code: parent for code, _, parent in outline("N")}


def upward(code):
    """Returns a new code, and the headings above it."""
    return [code, *upward(NEW_PARENT[code])] if code else []


def namesake(old_code):
    return "N" + old_code[1:]


@dataclasses.dataclass(frozen=True, eq=False)
class Study:
    folder: str
    was: dict  # The old code that each new one names, if any.
    old_sheets: dict  # The cause on each sheet, by id.
    new_sheets: dict
    old_counts: dict  # For each year, the deaths of each cause.

    def write(self):
        os.mkdir(self.folder)
        new_list = [(*row, self.was.get(row[0])) for row in outline("N")]
        old_counts = [(year, *row) for year in YEARS for row in self.old_counts[year].items()]
        new_counts = [(LAST_YEAR + 1, f"N{n}", 5) for n in range(CAUSES)]
        for name, header, rows in [
            ("old-list", ["code", "title", "parent"], outline("O")),
            ("new-list", ["code", "title", "parent", "was"], new_list),
            ("old-sheets", ["id", "cause"], self.old_sheets.items()),
            ("new-sheets", ["id", "cause"], self.new_sheets.items()),
            ("old-counts", ["year", "cause", "deaths"], old_counts),
            ("new-counts", ["year", "cause", "deaths"], new_counts),
        ]:
            with open(f"{self.folder}/{name}.csv", "w", newline="") as file:
                csv.writer(file).writerows([header, *rows])
        return self

    def variant(self, folder, **changes):
        return dataclasses.replace(self, folder=folder, **changes).write()

    def run(self, name, *options):
        command = [os.environ["PROGRAM"], self.folder, "--only", name, "--csv", *options]
        return subprocess.run(command, check=True, capture_output=True, text=True)

    @functools.cache
    def table(self, name):
        return list(csv.DictReader(self.run(name).stdout.splitlines()))

    def pairs(self):
        """Yields the id, the old cause and the new cause of each sheet that both teams coded."""
        for sheet, old in self.old_sheets.items():
            if sheet in self.new_sheets:
                yield sheet, old, self.new_sheets[sheet]


def national_study():
    # A few causes are common and most are rare, so some stand alone, some pool and some can't.
    rng = random.Random(1)
    weights = [1 / (n + 1) ** 1.5 for n in range(CAUSES)]
    old = rng.choices(range(CAUSES), weights, k=SHEETS)
    new = [cause if rng.random() < 0.9 else rng.randrange(CAUSES) for cause in old]
    return Study(
        folder="national",
        was={code: "O" + code[1:] for code in NEW_PARENT},
        old_sheets={n: f"O{cause}" for n, cause in enumerate(old) if n >= 300},
        new_sheets={n: f"N{cause}" for n, cause in enumerate(new[:-200])},
        old_counts={
            year: {f"O{n}": rng.randrange(int(weights[n] * 20_000_000) + 2) for n in range(CAUSES)}
            for year in YEARS
        },
    ).write()


@dataclasses.dataclass
class Pool:
    deaths: dict  # Each of its causes' deaths in the last year.
    pairs: Counter  # Its pairs, by new cause.
    stayed: Counter  # Those that went to their old cause's namesake.

    def moved(self, code):
        return self.pairs[code] - self.stayed[code]


@functools.cache
def pool_heads(study):
    """Returns the head of each old category's pool, as the program prints it."""
    return {row["old"]: row["pool"] for row in study.table("support") if row["pool"]}


@functools.cache
def pools(study):
    """Returns the pools by their heads, counted from the sheets."""
    head_of = pool_heads(study)
    found = {head: Pool({}, Counter(), Counter()) for head in head_of.values()}
    for code, deaths in study.old_counts[LAST_YEAR].items():
        if code in head_of:
            found[head_of[code]].deaths[code] = deaths
    for (old, new), count in Counter((old, new) for _, old, new in study.pairs()).items():
        if old in head_of:
            found[head_of[old]].pairs[new] += count
            found[head_of[old]].stayed[new] += count if new == namesake(old) else 0
    return found


def with_headings(counts):
    """Adds each of these counts to its new cause, and to the headings above it."""
    totals = Counter()
    for code, count in counts:
        for row in upward(code):
            totals[row] += count
    return totals


def printed_restated(study):
    """Returns each new cause's own restated count for the last year."""
    rows = study.table("restated")
    return Counter({row["new"]: int(row[str(LAST_YEAR)]) for row in rows if row["new"]})


def check_sample(study):
    assert len(study.table("unpaired")) == 500
    assert {row["support"] for row in study.table("support")} == {"own", "pooled", "unsupported"}


def check_flows(study):
    """The flows are the paired sheets, counted by the pool of their old cause."""
    printed = {
        (row["old"], row["new"]): (int(row["pairs"]), int(row["stayed"]))
        for row in study.table("flows")
    }
    assert printed == {
        (head, code): (count, pool.stayed[code])
        for head, pool in pools(study).items()
        for code, count in pool.pairs.items()
    }
    assert min(sum(pool.pairs.values()) for pool in pools(study).values()) == 20


def check_totals(study):
    for year, deaths in study.old_counts.items():
        restated = sum(int(row[str(year)]) for row in study.table("restated"))
        assert restated == sum(deaths.values()), year


def check_shares(study):
    """With hundreds of pools, each count is still its share rounded up or down."""
    shares = Counter()
    for pool in pools(study).values():
        size, stayed = sum(pool.pairs.values()), sum(pool.stayed.values())
        all_deaths = sum(pool.deaths.values())

        # Every old cause has a successor, which is due its pool's rate of staying.
        for code, deaths in pool.deaths.items():
            shares[namesake(code)] += Fraction(deaths * stayed, size)
        for code in pool.pairs:
            shares[code] += Fraction(all_deaths * pool.moved(code), size)

    printed = printed_restated(study)
    for code in shares.keys() | printed.keys():
        assert abs(printed[code] - shares[code]) < 1, code

    # So is each heading's total.
    printed_totals, share_totals = with_headings(printed.items()), with_headings(shares.items())
    for code in NEW_PARENT:
        assert abs(printed_totals[code] - share_totals[code]) < 1, code


def check_jumps(study):
    jumps = study.table("jumps")
    before = sum(int(row["before"]) for row in jumps if not row["parent"])
    assert before == sum(study.old_counts[LAST_YEAR].values())
    for row in jumps:
        assert int(row["recoding low"]) + int(row["real change high"]) == int(row["jump"]), row


def pool_variances(pool):
    """Yields each row that a pool gives a share, and what it adds to that row's variance."""
    moved_into = with_headings((code, pool.moved(code)) for code in pool.pairs)
    succeeded = with_headings((namesake(code), count) for code, count in pool.deaths.items())
    deaths, stayed = sum(pool.deaths.values()), sum(pool.stayed.values())
    size = sum(pool.pairs.values()) + 2
    for row in moved_into.keys() | succeeded.keys():
        # The pairs that stayed all have the same value: the deaths whose successor is in the row.
        groups = [(moved_into[row], deaths), (stayed, succeeded[row])]
        if any(pairs * value for pairs, value in groups):
            groups.append((1, deaths))
            groups.append((size - sum(pairs for pairs, _ in groups), 0))
            mean = Decimal(sum(pairs * value for pairs, value in groups)) / size
            yield row, sum(pairs * (value - mean) ** 2 for pairs, value in groups) / size**2


def check_margins(study):
    variances = defaultdict(Decimal)
    for pool in pools(study).values():
        for code, variance in pool_variances(pool):
            variances[code] += variance

    restated = with_headings(printed_restated(study).items())
    margins, jumps = study.table("margins"), study.table("jumps")
    assert [row["new"] for row in margins] == [row["new"] for row in jumps]
    for row, jump in zip(margins, jumps):
        assert int(row["restated low"]) == restated[row["new"]], row
        counted = int(row["restated high"]) + int(jump["after"])
        for column, extra in [("sampling margin", 0), ("change margin", counted)]:
            exact = Decimal("1.96") * (variances[row["new"]] + extra).sqrt()
            assert abs(int(row[column]) - exact) <= 0.501, row


def check_strays(study):
    """Leaving strays out gives the figures that deleting their sheets does."""
    head_of, by_head = pool_heads(study), pools(study)
    strays = {
        sheet
        for sheet, old, new in study.pairs()
        if old in head_of and new != namesake(old) and by_head[head_of[old]].moved(new) < 3
    }
    remaining = {sheet: code for sheet, code in study.new_sheets.items() if sheet not in strays}
    deleted = study.variant("without-strays", new_sheets=remaining)

    assert "too few pairs once strays" in study.run("support", "--min-flow", "3").stderr
    for name in ["flows", "restated", "jumps", "margins"]:
        sifted = study.run(name, "--min-flow", "3")
        assert sifted.stderr.splitlines()[1] == f"Stray pairs left out: {len(strays):,}.", name
        assert sifted.stdout == deleted.run(name).stdout, name


def unplaced_in_pools(study, lacking):
    """Returns the deaths that pools leave unplaced in each row. `lacking` have no successor."""
    deaths_of = study.old_counts[LAST_YEAR]
    pool_deaths, unsettled, pooled_rows = Counter(), set(), defaultdict(set)
    for row in study.table("support"):
        code, head, deaths = row["old"], row["pool"], deaths_of.get(row["old"], 0)
        pool_deaths[head] += deaths
        if head and code in lacking and (deaths or int(row["pairs"])):
            unsettled.add(head)
        if row["support"] == "pooled" and deaths:
            heir = NEW_PARENT[namesake(code)] if code in lacking else namesake(code)
            pooled_rows[head].update(upward(heir))
    for row in study.table("flows"):
        if row["old"] in pooled_rows:
            pooled_rows[row["old"]].update(upward(row["new"]))

    unplaced = Counter()
    for head in unsettled:
        unplaced.update({code: pool_deaths[head] for code in pooled_rows[head]})
    return unplaced


def check_unplaced(national):
    """Every seventh cause is named only through its block, so it has no successor, and one new
    sheet in fifty is coded to a block."""
    lacking = {f"O{n}" for n in range(0, CAUSES, 7)}
    study = national.variant(
        "coarse",
        was={new: old for new, old in national.was.items() if old not in lacking},
        new_sheets={
            sheet: NEW_PARENT[code] if sheet % 50 == 0 else code
            for sheet, code in national.new_sheets.items()
        },
    )

    # No heading has a later count of its own, so all that's restated into one is unplaced.
    in_pools, own = unplaced_in_pools(study, lacking), printed_restated(study)
    for row in study.table("margins"):
        unplaced = in_pools[row["new"]] + sum(own[code] for code in upward(row["parent"]))
        last = row["caveat"].split(" and ")[-1]
        assert last == f"{unplaced} unplaced" if unplaced else "unplaced" not in last, row
        threshold = int(row["change margin"]) + unplaced
        low, high = int(row["real change low"]), int(row["real change high"])
        is_clear = low > threshold or high < -threshold
        assert (row["verdict"] != "unclear") == (is_clear and "unlinked" not in row["caveat"]), row


def check_ditto_mark(national):
    """A ditto mark is found after a million quoted cells."""
    study = national.variant("ditto", new_sheets={})
    with open(f"{study.folder}/new-sheets.csv", "w") as file:
        file.write("id,cause,source\n")
        file.writelines(f'{sheet},{code},"a, b"\n' for sheet, code in national.new_sheets.items())
        file.write('x,N1,"\ny,N1,"\n')
    refused = subprocess.run([os.environ["PROGRAM"], study.folder], capture_output=True, text=True)
    line = len(national.new_sheets) + 2
    assert refused.returncode == 1 and f"new-sheets.csv, line {line}:" in refused.stderr


def main():
    study = national_study()
    check_sample(study)
    check_flows(study)
    check_totals(study)
    check_shares(study)
    check_jumps(study)
    check_margins(study)
    check_strays(study)
    check_unplaced(study)
    check_ditto_mark(study)


if __name__ == "__main__":
    main()
