#!/usr/bin/env python3
"""Runs the built program, $PROGRAM, on long lists, and checks what it prints against the stays."""
import datetime
import os
import random
import subprocess
import time
from collections import Counter, defaultdict

DATES = [str(datetime.date(2025, 1, 1) + datetime.timedelta(day)) for day in range(60_000)]
DAYS = {date: day for day, date in enumerate(DATES)}


def run(title, stays, *arguments):
    """Each stay is (animal, paddock, first day, last day). An animal's tag begins with its herd."""
    with open("stays.csv", "w") as file:
        file.write("animal,herd,paddock,arrived,left\n")
        for animal, paddock, first, last in stays:
            file.write(f"{animal},{animal.split('-')[0]},{paddock},{DATES[first]},{DATES[last]}\n")

    start = time.monotonic()
    command = [os.environ["PROGRAM"], "stays.csv", *arguments]
    output = subprocess.run(command, check=True, stdout=subprocess.PIPE, timeout=60).stdout
    print(f"{title}: {len(stays):,} stays in {time.monotonic() - start:.2f} s")
    return output.decode()


def region(herd_count):
    """A year of mobs of 25 that move between home paddocks and commons, with a few strays."""
    rng = random.Random(1)
    stays = []
    for herd in range(herd_count):
        for mob in range(4):
            first = rng.randrange(20)
            while first < 365:
                last = first + rng.randrange(10, 60)
                common = f"common{(herd + rng.randrange(50)) % herd_count}"
                paddock = common if rng.random() < 0.3 else f"home{herd}.{rng.randrange(8)}"
                for number in range(25 * mob, 25 * mob + 25):
                    place = f"common{rng.randrange(herd_count)}" if rng.random() < 0.005 else paddock
                    stays.append((f"h{herd}-{number}", place, first, last))
                first = last + 1

    rng.shuffle(stays)
    return stays


def days(first, last):
    """A set of days, with one bit for each."""
    return (2 << last) - (1 << first)


def check_report(output, stays, sick, since, linger, incubation=None, until=len(DATES)):
    """Returns the day from which each contact is contagious."""
    exposed, contagious, chains = {sick: since}, {sick: since}, {sick: sick}
    for line in output.split("\n\n")[2].splitlines()[1:]:
        herd, animal, date, chain = line.split(None, 3)
        assert animal not in exposed and animal.startswith(herd + "-"), line
        contagious[animal] = DAYS[date] + (incubation or 0)
        if incubation is not None:
            onset, chain = chain.split(None, 1)
            assert onset == DATES[contagious[animal]], line
        exposed[animal], chains[animal] = DAYS[date], chain
        assert exposed[animal] <= until, line

    present, contaminated_by, contaminated = defaultdict(int), defaultdict(int), defaultdict(int)
    for animal, paddock, first, last in stays:
        present[animal, paddock] |= days(first, last)
        if animal in exposed and contagious[animal] <= last:
            window = days(max(first, contagious[animal]), last + linger)
            contaminated_by[animal, paddock] |= window
            contaminated[paddock] |= window

    # Each chain is its source's chain and one more link, which the stays bear out.
    for animal, chain in chains.items():
        if animal == sick:
            continue
        before, link = chain.rsplit(" > ", 1)
        source, paddock = before.split(" > ")[-1].split()[0], link.split()[1].strip("(,")
        assert before == chains[source], chain
        assert link == f"{animal} ({paddock}, {DATES[exposed[animal]]})", chain
        assert (contaminated_by[source, paddock] & present[animal, paddock]) >> exposed[animal] & 1, chain

    # Nobody stood on contaminated ground without being listed, or before the day that's listed.
    traced = days(0, until)
    for (animal, paddock), there in present.items():
        if shared := there & contaminated[paddock] & traced:
            assert shared & ((1 << exposed[animal]) - 1) == 0, animal

    del contagious[sick]
    return contagious


def direct_contacts(stays, sick, since, linger, until=len(DATES)):
    contaminated = defaultdict(int)
    for animal, paddock, first, last in stays:
        if animal == sick and since <= last:
            contaminated[paddock] |= days(max(first, since), last + linger) & days(0, until)

    return {animal for animal, paddock, first, last in stays if contaminated[paddock] & days(first, last)}


stays = region(900)
output = run("a region", stays, "--sick", "h0-0", "--since", DATES[60], "--linger", "7")
contact_count = len(check_report(output, stays, "h0-0", 60, 7))
assert contact_count > 10_000 and f"\n{contact_count:,} possible contacts in " in output

arguments = ["--sick", "h0-0", "--since", DATES[60], "--linger", "7"]
direct = direct_contacts(stays, "h0-0", 60, 7)
rows = [line.split() for line in output.split("\n\n")[2].splitlines()[1:]]
expected = sorted(row for row in rows if row[1] in direct)
output = run("its direct contacts", stays, *arguments, "--direct-only")
assert sorted(line.split() for line in output.split("\n\n")[2].splitlines()[1:]) == expected
assert f"\n{len(expected):,} direct contacts in " in output
assert any(row.count(">") > 1 for row in expected)

# Some of those are exposed by day 200, but don't meet the sick animal until later.
met = direct_contacts(stays, "h0-0", 60, 7, until=200)
assert any(row[1] not in met and DAYS[row[2]] <= 200 for row in expected)
output = run("those by a last day", stays, *arguments, "--direct-only", "--until", DATES[200])
rows = sorted(line.split() for line in output.split("\n\n")[2].splitlines()[1:])
assert rows == [row for row in expected if row[1] in met]

output = run("incubation", stays, *arguments, "--incubation", "9", "--until", DATES[300])
onsets = check_report(output, stays, "h0-0", 60, 7, incubation=9, until=300)
counts = Counter(animal.split("-")[0] for animal, day in onsets.items() if day <= 300)
rows = [line.split() for line in output.split("\n\n")[1].splitlines()[1:]]
assert Counter({row[0]: int(row[3]) for row in rows}) == counts
assert 1_000 < sum(counts.values()) < len(onsets)

# Comparing every pair of visitors to this yard would take minutes.
stays = [(f"h{n % 50}-{n}", "yard", n % 3650, n % 3650 + n // 3650) for n in range(300_000)]
lingers = ["--linger", "0", "--linger", "36500"]
output = run("a sale yard", stays, "--sick", "h0-0", "--herds-only", *lingers)
assert output.count("\n299,999 possible contacts in 50 herds") == 2

# Each animal meets only the next, so the last chain has 50,000 links.
stays = [(f"h-{n}", "lane", n, n + 1) for n in range(50_001)]
output = run("a relay", stays, "--sick", "h-0", "--herds-only", "--linger", "0")
assert "\n50,000 possible contacts in 1 herd" in output

# Each animal shares a pen with the next, so the disease moves a pen a day while no animal does.
# Searching the rest of the calendar for an arrival on each of those days would take minutes.
with open("latecomer.csv", "w") as file:
    file.write("animal,herd,paddock,arrived,left\nlate,h,hill,9999-12-31,\n")

stays = [(f"h-{n}", f"pen{n + k}", 0, 59_999) for n in range(55_000) for k in (0, 1)]
arguments = ["--sick", "h-0", "--herds-only", "--linger", "0", "--incubation", "1"]
output = run("a row of pens", stays, "latecomer.csv", *arguments)
assert "\n54,999 possible contacts in 1 herd" in output

# Comparing every pair of this bull's stays, to see if two herds had it at once, would take minutes.
with open("bull.csv", "w") as file:
    file.write("animal,herd,paddock,arrived,left\n")
    for n in range(500_000):
        day = n * 7919 % 50_000
        file.write(f"bull,h{day},pen{n // 50_000},{DATES[day]},{DATES[day + 1]}\n")

stays = [("h-0", "pen0", 0, 0)]
output = run("a lent bull", stays, "bull.csv", "--sick", "bull", "--linger", "0")
assert "\n1 possible contact in 1 herd" in output

# So would comparing each of its stays with each visitor's, to see who shared ground with it.
stays = [(f"h-{n}", f"pen{n % 10}", n // 10, n // 10) for n in range(550_000)]
arguments = ["--sick", "bull", "--linger", "0", "--direct-only", "--herds-only"]
output = run("its visitors", stays, "bull.csv", *arguments)
assert "\n500,010 direct contacts in 1 herd" in output
