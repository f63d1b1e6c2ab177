#!/usr/bin/env python3
"""Runs the built program on a national study: a million sheets, 10,000 causes and 30 years."""
import collections
import csv
import decimal
import fractions
import os
import random
import subprocess

CAUSES, SHEETS, YEARS = 10_000, 1_000_000, range(1969, 1999)
rng = random.Random(1)


def write(name, header, rows):
    with open(f"study/{name}.csv", "w", newline="") as file:
        csv.writer(file).writerows([header, *rows])


def run(name, *options):
    command = [os.environ["PROGRAM"], "study", "--only", name, "--csv", *options]
    return subprocess.run(command, check=True, capture_output=True, text=True)


def table(name):
    return list(csv.DictReader(run(name).stdout.splitlines()))


def outline(side):
    chapters = [(f"{side}c{n}", "Chapter", "") for n in range(CAUSES // 100)]
    blocks = [(f"{side}b{n}", "Block", f"{side}c{n // 10}") for n in range(CAUSES // 10)]
    return chapters + blocks + [(f"{side}{n}", "Cause", f"{side}b{n // 10}") for n in range(CAUSES)]


# A few causes are common and most are rare, so some stand alone, some pool and some can't.
weights = [1 / (n + 1) ** 1.5 for n in range(CAUSES)]
old = rng.choices(range(CAUSES), weights, k=SHEETS)
new = [cause if rng.random() < 0.9 else rng.randrange(CAUSES) for cause in old]
counts = [
    (year, f"O{n}", rng.randrange(int(weights[n] * 20_000_000) + 2))
    for year in YEARS
    for n in range(CAUSES)
]

os.mkdir("study")
write("old-list", ["code", "title", "parent"], outline("O"))
write("new-list", ["code", "title", "parent", "was"], [(*r, "O" + r[0][1:]) for r in outline("N")])
write("old-sheets", ["id", "cause"], [(n, f"O{cause}") for n, cause in enumerate(old) if n >= 300])
write("new-sheets", ["id", "cause"], [(n, f"N{cause}") for n, cause in enumerate(new[:-200])])
write("old-counts", ["year", "cause", "deaths"], counts)
write("new-counts", ["year", "cause", "deaths"], [(1999, f"N{n}", 5) for n in range(CAUSES)])

assert len(table("unpaired")) == 500
support = table("support")
assert {row["support"] for row in support} == {"own", "pooled", "unsupported"}

# The flows are the paired sheets, counted by the pool of their old cause.
pool_of = {row["old"]: row["pool"] for row in support if row["pool"]}
pairs = [(f"O{a}", f"N{b}") for a, b in list(zip(old, new))[300:-200]]
flows = collections.Counter((pool_of[a], b) for a, b in pairs if a in pool_of)
stayed = collections.Counter((pool_of[a], b) for a, b in pairs if a in pool_of and a[1:] == b[1:])
assert {
    (row["old"], row["new"]): (int(row["pairs"]), int(row["stayed"])) for row in table("flows")
} == {flow: (cases, stayed[flow]) for flow, cases in flows.items()}
pool_sizes = collections.Counter(pool for pool, _ in flows.elements())
assert min(pool_sizes.values()) == 20

totals = collections.Counter()
for year, _, deaths in counts:
    totals[year] += deaths
restated = table("restated")
for year in YEARS:
    assert sum(int(row[str(year)]) for row in restated) == totals[year], year

# With hundreds of pools, each count is still its share rounded up or down.
# Every old cause has a successor, which is due its pool's rate of staying.
pool_stayed = collections.Counter(pool for pool, _ in stayed.elements())
pool_deaths, shares = collections.Counter(), collections.Counter()
for year, code, deaths in counts:
    if year == 1998 and code in pool_of:
        pool = pool_of[code]
        pool_deaths[pool] += deaths
        shares["N" + code[1:]] += fractions.Fraction(deaths * pool_stayed[pool], pool_sizes[pool])
for (pool, code), cases in flows.items():
    moved = cases - stayed[pool, code]
    shares[code] += fractions.Fraction(pool_deaths[pool] * moved, pool_sizes[pool])
printed = collections.Counter({row["new"]: int(row["1998"]) for row in restated if row["new"]})
for code in shares.keys() | printed.keys():
    assert abs(printed[code] - shares[code]) < 1, code

# So is each heading's total. Going backward, a category's is complete before it's passed up.
for code, _, parent in reversed(outline("N")):
    assert abs(printed[code] - shares[code]) < 1, code
    printed[parent] += printed[code]
    shares[parent] += shares[code]

jumps = table("jumps")
assert sum(int(row["before"]) for row in jumps if not row["parent"]) == totals[1998]
for row in jumps:
    assert int(row["recoding low"]) + int(row["real change high"]) == int(row["jump"]), row

# A pool's pairs that stayed all have the same value for a row: the deaths whose successor is in it.
parent_of = {code: parent for code, _, parent in outline("N")}
moved_into, succeeded = collections.Counter(), collections.Counter()


def add_upward(totals, pool, code, count):
    while code:
        totals[pool, code] += count
        code = parent_of[code]


for (pool, code), cases in flows.items():
    add_upward(moved_into, pool, code, cases - stayed[pool, code])
for year, code, deaths in counts:
    if year == 1998 and code in pool_of:
        add_upward(succeeded, pool_of[code], "N" + code[1:], deaths)

variances = collections.defaultdict(decimal.Decimal)
for pool, code in moved_into.keys() | succeeded.keys():
    deaths, size = pool_deaths[pool], pool_sizes[pool] + 2
    groups = [(moved_into[pool, code], deaths), (pool_stayed[pool], succeeded[pool, code])]
    if any(cases * value for cases, value in groups):
        groups.append((1, deaths))
        groups.append((size - sum(cases for cases, _ in groups), 0))
        mean = decimal.Decimal(sum(cases * value for cases, value in groups)) / size
        variances[code] += sum(cases * (value - mean) ** 2 for cases, value in groups) / size**2

margins = table("margins")
assert [row["new"] for row in margins] == [row["new"] for row in jumps]
for row, jump in zip(margins, jumps):
    assert int(row["restated low"]) == printed[row["new"]], row
    counted = int(row["restated high"]) + int(jump["after"])
    for column, extra in [("sampling margin", 0), ("change margin", counted)]:
        exact = decimal.Decimal("1.96") * (variances[row["new"]] + extra).sqrt()
        assert abs(int(row[column]) - exact) <= 0.501, row

# Leaving strays out gives the figures that deleting their sheets does.
strays = {
    n
    for n, (a, b) in enumerate(pairs, 300)
    if a in pool_of and a[1:] != b[1:] and flows[pool_of[a], b] - stayed[pool_of[a], b] < 3
}
assert "too few pairs once strays" in run("support", "--min-flow", "3").stderr
sifted = {name: run(name, "--min-flow", "3") for name in ["flows", "restated", "jumps", "margins"]}
remaining = [(n, f"N{cause}") for n, cause in enumerate(new[:-200]) if n not in strays]
write("new-sheets", ["id", "cause"], remaining)
for name, outcome in sifted.items():
    assert outcome.stderr.splitlines()[1] == f"Stray pairs left out: {len(strays):,}.", name
    assert outcome.stdout == run(name).stdout, name

# Now every seventh cause is named only through its block, so it has no successor, and one new sheet
# in fifty is coded to a block.
lacking = {f"O{n}" for n in range(0, CAUSES, 7)}
was = {code: "O" + code[1:] for code in parent_of if "O" + code[1:] not in lacking}
write("new-list", ["code", "title", "parent", "was"], [(*r, was.get(r[0])) for r in outline("N")])
coded = [f"Nb{cause // 10}" if n % 50 == 0 else f"N{cause}" for n, cause in enumerate(new[:-200])]
write("new-sheets", ["id", "cause"], enumerate(coded))


def upward(code):
    return [code, *upward(parent_of[code])] if code else []


deaths_of = {code: deaths for year, code, deaths in counts if year == 1998}
unsettled, marked = set(), collections.defaultdict(set)
for row in support:
    code, pool = row["old"], row["pool"]
    if pool and code in lacking and (deaths_of[code] or int(row["pairs"])):
        unsettled.add(pool)
    if row["support"] == "pooled" and deaths_of.get(code):
        marked[pool].update(upward("N" + code[1:])[code in lacking :])
for row in table("flows"):
    if row["old"] in marked:
        marked[row["old"]].update(upward(row["new"]))
from_pools = collections.Counter()
for pool in unsettled:
    from_pools.update({code: pool_deaths[pool] for code in marked[pool]})

# No heading has a later count of its own, so all that's restated into one is unplaced.
own = collections.Counter({row["new"]: int(row["1998"]) for row in table("restated")})
for row in table("margins"):
    unplaced = from_pools[row["new"]] + sum(own[code] for code in upward(row["parent"]))
    last = row["caveat"].split(" and ")[-1]
    assert last == f"{unplaced} unplaced" if unplaced else "unplaced" not in last, row
    threshold = int(row["change margin"]) + unplaced
    is_clear = int(row["real change low"]) > threshold or int(row["real change high"]) < -threshold
    assert (row["verdict"] != "unclear") == (is_clear and "unlinked" not in row["caveat"]), row

# A ditto mark is found after a million quoted cells.
with open("study/new-sheets.csv", "w") as file:
    file.write("id,cause,source\n")
    file.writelines(f'{n},{code},"a, b"\n' for n, code in enumerate(coded))
    file.write('x,N1,"\ny,N1,"\n')
refused = subprocess.run([os.environ["PROGRAM"], "study"], capture_output=True, text=True)
assert refused.returncode == 1 and f"new-sheets.csv, line {len(coded) + 2}:" in refused.stderr
