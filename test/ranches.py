"""Makes up three years of a region's movements, as one file for each ranch.

To write the load that README.md times, run `python3 test/ranches.py FOLDER`.
"""
import datetime
import os
import random
import sys

DAY_COUNT = 3 * 365
DATES = [str(datetime.date(2024, 1, 1) + datetime.timedelta(day)) for day in range(DAY_COUNT + 99)]
MOBS, HEAD, PADDOCKS, YARDS = 4, 500, 20, 10


def mob_stays(rng, ranch, uses_commons):
    """A mob's stays, as (paddock, first day, last day). It moves every one to five weeks."""
    stays, first = [], 0
    while first < DAY_COUNT:
        last = min(first + rng.randrange(7, 36), DAY_COUNT)
        if uses_commons and 150 <= first % 365 < 260:
            paddock = f"Commons{ranch // 5:03}-{rng.randrange(4)}"
        else:
            paddock = f"Ranch{ranch:03}-field{rng.randrange(PADDOCKS):02}"
        stays.append((paddock, first, last))
        first = last
    return stays


def between(stays, first, last):
    return [(p, max(a, first), min(b, last)) for p, a, b in stays if a < last and b > first]


def ranch_lists(ranch_count):
    """For each ranch, a list of (tag, its stays there). A sold animal is in several lists."""
    rng = random.Random(1)
    mobs = [[mob_stays(rng, ranch, mob % 2) for mob in range(MOBS)] for ranch in range(ranch_count)]
    lists = [[] for _ in range(ranch_count)]
    for number, serial in enumerate(rng.sample(range(10**12), ranch_count * HEAD)):
        tag, ranch = f"840{serial:012}", number // HEAD
        mob, stays, day = rng.choice(mobs[ranch]), [], 0
        outings = rng.sample(range(20, DAY_COUNT - 20, 20), rng.choice([0] * 6 + [1, 1, 2, 2]))
        for outing in sorted(outings):
            leaves = outing + rng.randrange(8)
            stays += between(mob, day, leaves)
            if rng.random() < 0.5:
                day = leaves + rng.randrange(2, 12)
                stays.append((f"Ranch{ranch:03}-hospital", leaves, day))
            else:
                day = leaves + rng.randrange(3)
                stays.append((f"Saleyard{rng.randrange(YARDS)}", leaves, day))
                lists[ranch].append((tag, stays))
                ranch = rng.randrange(ranch_count)
                mob, stays = rng.choice(mobs[ranch]), []
        lists[ranch].append((tag, stays + between(mob, day, DAY_COUNT) if outings else mob))
    return lists


def write_files(folder, lists):
    """Returns the files' paths."""
    os.makedirs(folder, exist_ok=True)
    paths = [f"{folder}/ranch{ranch:03}.csv" for ranch in range(len(lists))]
    for ranch, path in enumerate(paths):
        with open(path, "w") as file:
            file.write("animal,herd,paddock,arrived,left\n")
            for tag, stays in lists[ranch]:
                start = f"{tag},Ranch{ranch:03},"
                file.write("".join([f"{start}{p},{DATES[a]},{DATES[b]}\n" for p, a, b in stays]))
    return paths


if __name__ == "__main__":
    lists = ranch_lists(400)
    write_files(sys.argv[1], lists)
    print("The first animal is", lists[0][0][0])
