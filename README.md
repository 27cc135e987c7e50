# Shared Pasture Contact Tracer

`pasture` finds the cattle that shared ground with a sick animal, directly or through others. It prints the herds to examine first, and then each possible contact with its earliest exposure and the chain that leads to it.

## Running it

    stet build -o tmp/pasture
    tmp/pasture demo/stays.csv --sick A1 --since 2026-03-04 --linger 2

```text
Sick animal: A1, of Alder
Assuming: contagious from 2026-03-04, and lingering for 2 days
4 possible contacts in 2 herds, earliest exposure first.

herd     first exposed  contacts  herd size
Birch    2026-03-08            2          3
Dogwood  2026-03-27            2          2

herd     animal  exposed     chain
Birch    B1      2026-03-08  A1 > B1 (Creek, 2026-03-08)
Birch    B2      2026-03-08  A1 > B2 (Creek, 2026-03-08)
Dogwood  D1      2026-03-27  A1 > B1 (Creek, 2026-03-08) > D1 (Ridge, 2026-03-27)
Dogwood  D2      2026-04-06  A1 > B1 (Creek, 2026-03-08) > D1 (Ridge, 2026-03-27) > D2 (Dogwood home, 2026-04-06)
```

In a chain, `> D1 (Ridge, 2026-03-27)` says where and when D1 was exposed by the animal before it.

| Argument | Meaning |
|-|-|
| `FILE...` | Lists of stays, such as one from each ranch. `-` is standard input. |
| `--sick TAG` | The sick animal. |
| `--linger DAYS` | How long ground stays contaminated. With 2, an animal that leaves on the 25th exposes one that arrives by the 27th. |
| `--since DATE` | When the sick animal became contagious. The default is the start of its first stay. |
| `--herds-only` | Leaves out the contacts and their chains. |

Repeat `--linger` or `--since` to get a report for every combination, with the files read only once:

    tmp/pasture demo/stays.csv --sick A1 --linger 0 --linger 2 --linger 14 --herds-only

The exit code is 0 for a report, even one with no contacts, 1 for a bad record or an unknown animal, 2 for a wrong argument or a file that can't be read, and 3 if output was lost.

## The files
Each is comma-separated UTF-8, with a header and a row for each stay. Rows and columns may be in any order, and other columns are ignored.

```text
animal,herd,paddock,arrived,left
A1,Alder,Creek,2026-03-02,2026-03-10
B3,Birch,Birch home,2026-02-01,
```

A stay includes both of its dates. Leave `left` blank if the animal is still there. A paddock or a tag must have the same name in every file, apart from capitals and the spaces around it. NOTES.md lists what the trace assumes.

## What's proved and what's tested
The rule for one pair of stays (src/stays.stet) is **proved**, for all dates and lingering periods:
- A stay contaminates its paddock on exactly the days from the animal's arrival or exposure, whichever is later, until the lingering period after it leaves. If it left before its exposure, there are none.
- A visitor is exposed on the first of those days that it's there, and not at all if there's no such day.
- So a visitor is never exposed before its source was, or by a source that came after it left. Grazing beside an exposed animal always counts, and an earlier exposure or a longer lingering period never loses or delays that contact.

The rest is **only tested**, including that the search applies this rule to every pair that matters:
- That no contact is missed or invented, that each is listed once with its earliest exposure, and that each chain is real and runs forward. The searches with and without chains are both compared with a plain day-by-day model on generated records, and test/large.py checks every printed chain for about a million stays.
- That `--herds-only` gives the same counts when it takes them from another assumption, and which of several equally short chains is shown. Both are compared with plain models.
- The index, the hash tables and the grouping, which are compared with plain versions.
- Reading files and refusing bad records. The parser is compared with a plain one that uses the CSV and date libraries, on good and damaged files that are cut in many places.
- The order of the herds, and the report's wording. test/full_size.py checks that both reports on ten million stays are what they were before the program was tuned.

Indexes and arithmetic that the compiler can't prove safe are checked at run time.

## How it works, and how fast
| In src/ | Job |
|-|-|
| loading, sheet, cells, dates | Read and parse the files on all cores |
| repeats | Recognize a row that differs from an earlier one only in its tag, without parsing it |
| batch, records, groups, legs | Store animals with the same paddock and dates as one group, and an animal's run of stays with its mob as one leg |
| names, keys, slots | Number the tags, herds and paddocks |
| index, week_table | List the groups by day, and find them by paddock and week in a hash table |
| sweep, trace, spread | Follow overlapping stays a day at a time, with chains or without |
| herds, report, chains | Rank the herds and print the chains |

These times are from a 4-core virtual machine, for whole runs with the files in its cache and the output thrown away. Each trace reaches nearly every animal. `python3 test/ranches.py FOLDER` writes the first row's files.

| Records | Report | Time | Memory |
|-|-|-|-|
| 10.8 million stays of 200,000 cattle in 400 files (680 MB), listed animal by animal | The herds, under twelve assumptions | 0.09 s | 53 MB |
| The same | Every chain (65 MB) | 0.11 s | 53 MB |
| Half of those in one file, in order of date | Every chain | 0.4 s | 160 MB |
| That half in random order | Every chain | 0.8 s | 160 MB |
| A million separate stays that began over ten years and never ended | Every chain | 0.4 s | 165 MB |

Files are read fastest if each animal's rows are together and its tag is in the first column.
