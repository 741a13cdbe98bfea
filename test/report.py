#!/usr/bin/env python3
"""Runs the built program on large and awkward tables, and checks the printed report as a reader
would, with exact fractions and none of the program's code."""
import os
import random
import re
import subprocess
from decimal import Decimal
from fractions import Fraction
from itertools import combinations


def make_table(size, draw_rate):
    rates = [[Decimal(50)] * size for _ in range(size)]
    for a in range(size):
        for b in range(a):
            rates[a][b] = draw_rate(a, b)
            rates[b][a] = 100 - rates[a][b]
    return rates


def make_tweak(size):
    """Returns rows of (faction, opponent, change): one against everyone, and often one more."""
    effects = [(rng.randrange(size), "*", rng.randint(-3, 3))]
    if size > 1 and rng.random() < 0.5:
        effects.append((*rng.sample(range(size), 2), Decimal(rng.randint(-50, 50)) / 10))
    return effects


def tweaked(rates, effects):
    after = [list(row) for row in rates]
    for faction, opponent, change in effects:
        for other in range(len(rates)) if opponent == "*" else [opponent]:
            after[faction][other] += change
            after[other][faction] -= change
    return after


def run(rates, tweaks, options=()):
    """The table's rows are shuffled, and the tweaks' second rows come after all their first."""
    size = len(rates)
    with open("matchups.csv", "w") as file:
        print("", *(f"F{faction}" for faction in range(size)), sep=",", file=file)
        for faction in rng.sample(range(size), size):
            print(f"F{faction}", *(f"{rate:f}" for rate in rates[faction]), sep=",", file=file)
    with open("tweaks.csv", "w") as file:
        print("tweak,faction,opponent,change", file=file)
        for row in range(2):
            for tweak, effects in enumerate(tweaks):
                for faction, opponent, change in effects[row : row + 1]:
                    against = "*" if opponent == "*" else f"F{opponent}"
                    print(f"T{tweak},F{faction},{against},{change}", file=file)
    command = [os.environ["PROGRAM"], "matchups.csv", "tweaks.csv", *options]
    return subprocess.run(command, capture_output=True, text=True, timeout=300)


def numbers_in(text):
    return [int(number) for number in re.findall(r"\d+", text)]


def read_mix(text):
    mix = {int(faction): Fraction(share) for share, faction in re.findall(r"([\d.]+)% F(\d+)", text)}
    assert sum(mix.values()) == 100, text
    return mix


def win_rate(mix, rates, opponent):
    return sum(share * Fraction(rates[faction][opponent]) for faction, share in mix.items()) / 100


def check_equilibrium(text, rates):
    """Returns the factions that are worth playing."""
    rows = re.findall(r"^F(\d+) +([\d.]+)% +([\d.]+)%$", text, re.M)
    mix = {int(faction): Fraction(share) for faction, share, _ in rows}
    assert len(mix) == len(rates) and sum(mix.values()) == 100
    playable = sum(share > 0 for share in mix.values())
    assert f"Worth playing: {playable} of" in text

    # Each printed share is within one last digit of the exact one, and no rate is 50 from even.
    last_digit = Fraction(1, 10 ** len(rows[0][1].split(".")[1]))
    rounding = playable * last_digit / 2
    for faction, share, shown in rows:
        rate = 100 - win_rate(mix, rates, int(faction))
        assert Fraction(shown) - rounding <= rate <= Fraction(shown) + Fraction("0.1") + rounding
        assert Fraction(shown) == 50 if Fraction(share) > 0 else Fraction(shown) <= 50
    return {faction for faction, share in mix.items() if share > 0}


def check_outclassed(text, rates):
    entries = re.findall(r"^F(\d+): outclassed by (.*)\n\nAgainst.*\n((?:F.*\n)+)", text, re.M)
    assert len(entries) == text.count(": outclassed by")
    for faction, blend_text, comparison in entries:
        blend = read_mix(blend_text)
        rows = re.findall(r"F\d+ +([\d.]+)% +([\d.]+)%", comparison)
        assert int(faction) not in blend and len(rows) == len(rates)
        for opponent, (own, blended) in enumerate(rows):
            assert Decimal(own) == rates[int(faction)][opponent]
            assert Fraction(blended) == win_rate(blend, rates, opponent) > Fraction(own)

    # One faction is a blend too, so any that another beats against every opponent must be listed.
    listed = {int(faction) for faction, _, _ in entries}
    for faction, own in enumerate(rates):
        if any(all(theirs > ours for theirs, ours in zip(other, own)) for other in rates):
            assert faction in listed
    return len(entries)


def check_ranking(text, rates, tweaks, playable):
    rows = [re.split(r"  +", row) for row in re.findall(r"^ *\d+  (T.*)", text, re.M)]
    keys, fields = [], []
    for names, count_text, moved, comes_in, drops_out in rows:
        choice = numbers_in(names)
        after = tweaked(rates, [effect for tweak in choice for effect in tweaks[tweak]])
        changes = [abs(new - old) for pair in zip(after, rates) for new, old in zip(*pair)]
        assert Decimal(moved) * 2 == sum(changes)

        gained, lost = set(numbers_in(comes_in)), set(numbers_in(drops_out))
        assert lost <= playable and not gained & playable
        field = (playable | gained) - lost
        assert count_text == f"{len(field)} ({len(field) - len(playable):+})"
        keys.append((-len(field), len(choice), Decimal(moved), choice))
        fields.append((names, field))

    assert keys == sorted(keys)
    choices = [list(choice) for size in (1, 2) for choice in combinations(range(len(tweaks)), size)]
    assert sorted(key[-1] for key in keys) == sorted(choices)

    best = re.findall(r"With (.*), experts would play:\n(.*)", text)
    widest = [(names, field) for names, field in fields[:1] if len(field) > len(playable)]
    assert [(names, set(read_mix(mix))) for names, mix in best] == widest


def check(rates, tweak_count):
    """Returns how many factions are outclassed."""
    tweaks = [make_tweak(len(rates)) for _ in range(tweak_count)]
    result = run(rates, tweaks)
    assert result.returncode == 0, result.stderr
    equilibrium, outclassed, ranking = re.split(r"\n(?:OUTCLASSED|TWEAKS)\n", result.stdout)
    playable = check_equilibrium(equilibrium, rates)
    check_ranking(ranking, rates, tweaks, playable)
    return check_outclassed(outclassed, rates)


def shares_in(text):
    return {int(faction): share for faction, share in re.findall(r"^F(\d+) +([\d.]+)%", text, re.M)}


def printed_shares(rates, options=()):
    return shares_in(run(rates, [], options).stdout.split("\nOUTCLASSED\n")[0])


def read_change(name):
    faction, change, opponent = re.fullmatch(r"F(\d+) ([-+][\d.]+)(?: vs F(\d+))?", name).groups()
    return [(int(faction), int(opponent) if opponent else "*", Decimal(change))]


def check_keeping_advice(ranking, playable):
    rows = [re.split(r"  +", row) for row in re.findall(r"^ *\d+  (F.*)", ranking, re.M)]
    wider = [row for row in rows if int(row[1].split()[0]) > len(playable)]
    keeping = [names for names, _, _, _, drops_out in wider if drops_out == "-"]
    ending = ranking.rpartition("\n\n")[2].splitlines()
    if keeping:
        assert ending[0] == f"With {keeping[0]}, experts would play:"
        assert playable < set(read_mix(ending[1]))
    elif wider:
        assert ending == ["Every tweak or pair that widens the set drives a faction out."]
    else:
        assert ending == ["No tweak or pair widens the set of factions worth playing."]


def check_suggestions(rates, *options):
    """Follows each suggestion as a designer would, by editing the table and running again. Returns
    how many there are. The target is 5%."""
    result = run(rates, [], ["--suggest", *options])
    assert result.returncode == 0, result.stderr
    _, section, ranking = re.split(r"\n(?:SUGGESTIONS|TWEAKS)\n", result.stdout)
    rows = [re.split(r"  +", row) for row in re.findall(r"^F\d.*", section, re.M)]

    before = printed_shares(rates)
    short = sorted({int(row[0][1:]) for row in rows})
    kinds = ["buff", "nerf", "matchup"]
    assert [row[:2] for row in rows] == [[f"F{faction}", kind] for faction in short for kind in kinds]
    for faction, share in before.items():
        assert Decimal(share) <= 5 if faction in short else Decimal(share) >= 5

    names = []
    for faction, _, name, share, *mark in rows:
        if name == "none":
            assert share == "-" and not mark
            continue
        report = run(tweaked(rates, read_change(name)), []).stdout.split("\nOUTCLASSED\n")[0]
        assert not mark or (mark == ["*"] and "Other mixes are equilibria too." in report)
        after = shares_in(report)
        assert share == after[int(faction[1:])] + "%" and Decimal(share[:-1]) >= 5
        if "--keep" in options:
            assert all(Decimal(after[each]) > 0 for each in before if Decimal(before[each]) > 0)
        if name not in names:
            names.append(name)

    # They're ranked just as they would be if the designer had listed them.
    by_hand = run(rates, [read_change(name) for name in names]).stdout.split("\nTWEAKS\n")[1]
    renamed = re.sub(r"T(\d+)", lambda match: names[int(match[1])], by_hand)
    if "--keep" in options and names:
        check_keeping_advice(ranking, {each for each in before if Decimal(before[each]) > 0})
        ranking, renamed = [text.rpartition("\n\n")[0] for text in (ranking, renamed)]
    assert [line.split() for line in ranking.splitlines()] == [
        line.split() for line in renamed.splitlines()
    ]
    return len(names)


def check_in_multiples(rounded, plain, multiple):
    """The plain shares are within 0.1 of the exact ones."""
    assert list(rounded) == list(plain) and sum(map(int, rounded.values())) == 100
    for faction, share in rounded.items():
        assert int(share) % multiple == 0
        assert abs(int(share) - Fraction(plain[faction])) < multiple + Fraction("0.1")


def check_rounded(rates, multiple, tweak_count, *options):
    """Compares a report with and without --round. Returns how many blends kept finer shares."""
    tweaks = [make_tweak(len(rates)) for _ in range(tweak_count)]
    rounding = ["--round", str(multiple)]
    results = [run(rates, tweaks, [*options, *more]) for more in ([], rounding)]
    assert [result.returncode for result in results] == [0, 0]
    plain, rounded = [
        dict(re.findall(r"^([A-Z]+)\n(.*?)(?=^[A-Z]+\n|\Z)", result.stdout, re.M | re.S))
        for result in results
    ]

    # Apart from the shares, the equilibrium's section only gains the lines about 0%.
    before, after = shares_in(plain["EQUILIBRIUM"]), shares_in(rounded["EQUILIBRIUM"])
    check_in_multiples(after, before, multiple)
    lost = [each for each in sorted(before) if Fraction(before[each]) > 0 and after[each] == "0"]
    lines = "".join(f"F{each} is worth playing, but its share rounds to 0%.\n" for each in lost)
    share = r"(?m)^(F\d+|Total) +[\d.]+%"
    assert re.sub(share, r"\1", rounded["EQUILIBRIUM"]).split() == (
        re.sub(share, r"\1", plain["EQUILIBRIUM"] + lines).split()
    )

    # The same factions are outclassed, each by a blend that's ahead as it's printed.
    check_outclassed(rounded["OUTCLASSED"], rates)
    usual, blends = [
        dict(re.findall(r"(F\d+): outclassed by (.*)", each["OUTCLASSED"]))
        for each in (plain, rounded)
    ]
    assert list(blends) == list(usual)
    assert all(share > 0 for text in blends.values() for share in read_mix(text).values())
    finer = [
        faction
        for faction, text in blends.items()
        if any(share % multiple for share in read_mix(text).values())
    ]
    assert all(blends[faction] == usual[faction] for faction in finer)

    # The same changes are suggested and marked, with the shares that their own reports would print.
    usual_rows, rows = [
        [re.split(r"  +", row) for row in re.findall(r"^F\d.*", each.get("SUGGESTIONS", ""), re.M)]
        for each in (plain, rounded)
    ]
    assert [row[:3] + row[4:] for row in rows] == [row[:3] + row[4:] for row in usual_rows]
    for faction, _, name, share, *_ in rows:
        if name != "none":
            after = printed_shares(tweaked(rates, read_change(name)), rounding)
            assert share == after[int(faction[1:])] + "%"

    # The ranking is the same, down to the factions in its last mix.
    (usual_ranking, _, usual_mix), (ranking, _, mix) = [
        each["TWEAKS"].partition("experts would play:") for each in (plain, rounded)
    ]
    assert ranking == usual_ranking
    if usual_mix:
        terms = [
            {faction: share for share, faction in re.findall(r"([\d.]+)% (F\d+)", text)}
            for text in (mix, usual_mix)
        ]
        check_in_multiples(*terms, multiple)
    return len(finer)


def with_tiers(a, b):
    return Decimal(rng.randint(450, 550) - 5 * (a - b)) / 10


def with_ties(a, b):
    return Decimal(rng.choice([50, 50, 50, 50, 45, 55]))


def with_every_digit(a, b):
    return Decimal(rng.randint(0, 10**17)).scaleb(-15)


def with_extremes(a, b):
    return Decimal(rng.choice(["0", "100", "50", "50.000000000000001", "49.999999999999999"]))


rng = random.Random(1)
assert check(make_table(30, with_tiers), tweak_count=30) > 0
check(make_table(60, with_ties), tweak_count=1)
check(make_table(30, with_every_digit), tweak_count=0)
for _ in range(100):
    check(make_table(rng.randint(1, 10), with_ties), tweak_count=3)
    check(make_table(rng.randint(1, 10), with_extremes), tweak_count=0)

assert check_suggestions(make_table(20, with_tiers)) > 0
assert check_suggestions(make_table(20, with_ties), "--keep") > 0
assert check_suggestions(make_table(20, with_every_digit)) > 0
assert check_suggestions(make_table(10, with_tiers), "--keep", "--limit", "100") > 0
for _ in range(20):
    check_suggestions(make_table(rng.randint(1, 6), with_ties))
    check_suggestions(make_table(rng.randint(1, 6), with_extremes), "--step", "25", "--limit", "100")
    check_suggestions(make_table(rng.randint(1, 6), with_tiers), "--keep")

assert check_rounded(make_table(30, with_tiers), 50, 30) > 0
check_rounded(make_table(60, with_ties), 5, 1)
check_rounded(make_table(20, with_tiers), 10, 0, "--suggest")
for multiple in [1, 2, 4, 5, 10, 20, 25, 50] * 5:
    check_rounded(make_table(rng.randint(1, 10), with_tiers), multiple, 3)
    check_rounded(make_table(rng.randint(1, 10), with_extremes), multiple, 0)
    check_rounded(make_table(rng.randint(1, 6), with_ties), multiple, 0, "--suggest")

uneven = make_table(30, with_tiers)
uneven[29][28] += Decimal("1e-15")
refused = run(uneven, tweaks=[])
assert refused.returncode == 1 and refused.stdout == "" and "not 100%" in refused.stderr

# Writing to /dev/full fails as it would on a full disk.
if os.path.exists("/dev/full"):
    run(make_table(3, with_ties), tweaks=[])
    with open("/dev/full", "w") as full:
        command = [os.environ["PROGRAM"], "matchups.csv"]
        lost = subprocess.run(command, stdout=full, stderr=subprocess.PIPE, text=True, timeout=300)
    assert lost.returncode == 3 and "the report is incomplete" in lost.stderr
